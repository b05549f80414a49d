/* Three buttons don't fit in one row on a phone. */
@media (width < 32rem) {
  .confirm-buttons:has(> :nth-child(3)) { flex-direction: column; align-items: stretch }
}
