# Reviews

## 2027-01-09, of 089a46f

I read the rules, the state and the views, and played the built page in Chromium with mouse, touch
and key events at screen positions. I tried clearing, starting over, Undo and bests; double clicks
and interrupted drags; two tabs; full storage and damaged saves; odd addresses; and "My courses"
with 999 played, at six window sizes and offline. About 2,400 random steps in two tabs never left
the page and the save apart, or made a best worse. The hint from the tee agreed with a search of
every list on 900 holes. I found one bug.

### Bug: much of each main control ignores a click, and some clicks open the wrong hole

Open course 1 with nothing saved, in a page of 1280 × 800, and click the middle of "Play swing 3".

- **Right:** swing 3 is played. README.md says "Play it with its button", and the button is enabled,
  with nothing to be seen over it.
- **Seen:** nothing happens. A click near either end does play it.

The dead places are diagonal bands, and they move with the window's size. They were there at every
size tried, from a phone's to 1920 × 950. Each of these was also seen:

| Page | Press | Right | Seen |
|-|-|-|-|
| 1280 × 800 | "Play swing 2", at nine even steps along it | nine strokes | only the middle three work |
| 1280 × 800 | the middle of the Aim slider | the aim is 180° | it stays 30° |
| 1280 × 800 | the middle of "Take back", with 1122 on hole 1 | 112 | still 1122 |
| 1280 × 800 | hole 4's miniature, at (972, 415) | hole 4 opens | hole 5 opens |
| 1280 × 800 | "Back to my best", at (1192, 130), with a best of 43 | the question | hole 3 opens |
| 1920 × 950 | the middle of "On to hole 2", with 1122 on hole 1 | hole 2 opens | nothing |
| 1920 × 950 | the map's square for 31° · 30, with 1122 on hole 1 | the aim is 31° | it stays 30° |
| 390 × 844, touch | "Hint", at nine even steps along it | a hint | no tap gives one |
| 390 × 844, touch | the middle of "Play swing 1" or "Play swing 2" | a stroke | nothing |

At 1280 × 800, a pointer misses about a third of "Play swing 1" and "Play swing 3", 59% of "Play
swing 2", and half of "Hint", "Take back", "On to hole…" and the Aim slider. The keys work. A test's
`tab.click("Play swing 3")` passes, even in Chromium, but this fails:

    tab = open_tab("/"); tab.resize(1280, 800); tab.point_at("Play swing 3", 84.0, 23.0)

### For the owner to decide

README.md allows each of these, or leaves it open. I saw each one, worst first.

1. **A best that's damaged but still readable goes without a word.** Change `"aim":30` to `"aim":31`
   in the saved 43, with no round saved. The page says "No best yet", shows no notice, and keeps no
   copy when the next best replaces it.
2. **A save that's cut short costs every course.** With three rounds saved and only the last `}`
   missing, all three start afresh. There's a notice, and the text is kept under `rounds.unread`,
   but a player can't get it back.
3. **With storage nearly full, a best can be lost though later moves are saved.** Leave room for the
   round alone, finish the 43, set swing 1's aim to 31°, and reload. The broken round is there, with
   "No best yet". The page did warn that changes couldn't be saved. An old save's finished round has
   no second copy either: damage one of its lists, and the best goes with it.
4. **Two tabs that save at the same instant lose one's work, even on different courses.** That was
   so in 8 of 8 tries, and in none with 5 ms or more between them. A player could hardly do it.
5. **One Undo doesn't always give back the round that was showing.**
   - Hold the right arrow until swing 1 shows 32°, start over while it's still held, and undo. Swing
     1 is 30°. Clearing the holes keeps a held swing first, but starting over doesn't.
   - Clear the holes just after a save that this tab hasn't heard of. The other tab's new list
     stays, this tab's lists go, and Undo is disabled.

## 2027-01-09, a second look, of 8619950

The code is as it was, and the bug above is still there. I played the released site in headless
Chromium, with touch emulated, and found one more bug. These all worked:

- Playing by keyboard alone, Tab through "My courses", and 1,000 steps of Undo and Redo.
- Drags from the ball and on the dial, against the angle and length dragged, and scrolling a phone
  from a slider.
- The five dialogs on a small phone, upright and on its side.
- Storage that's blocked, a worker that doesn't load, a save from before there were bests, and
  coming back to the page with the browser's Back after another tab has played.
- Opening each of the 999 courses. No two are the same, and the slowest took 0.2 s.

### Bug: on a large screen the green shrinks to a thumbnail, and two play buttons are hidden

Open course 1 with nothing saved, in a page of 3840 × 2020. That's a maximized window on a 4K
monitor at 100% scaling.

- **Right:** a green that's large enough to play on, with its three play buttons. README.md says to
  shape a swing "by dragging from the ball" and to play it "with its button, its marker on the
  green", and there's more room here than on any laptop.
- **Seen:** the green is 72 pixels wide, a fifth as wide as a miniature's, and its markers are 4.
  The advice runs over the green and under "Play swing 1". "Play swing 2" and "Play swing 3" are
  wholly hidden behind hole 1's miniature. On hole 3, a click where either lies opens hole 1, and
  plays nothing. The keys work. More than half of the window's width is empty.

It gets worse as the window grows. These are widths in pixels:

| Page | The green | A miniature's green |
|-|-|-|
| 1280 × 800 | 520 | 110 |
| 1920 × 950 | 670 | 150 |
| 2560 × 1300 | 457 | 238 |
| 3072 × 1600 (4K at 125%) | 302 | 289 |
| 3840 × 2020 | 72 | 366 |
| 5120 × 2750 | 0 | 494 |

This gives 72:

    tab = open_tab("/"); tab.resize(3840, 2020); tab.bounding_box(css(".playing-green")).width

The browser's default font size can squeeze it on an ordinary screen too. At 24px and 1280 × 800 the
green is 245 wide, and the wall covers the end of "Play swing 3". At 32px there's no green at all.
At 9px and 1920 × 950 it's 113 wide.

### For the owner to decide

Neither SPEC.md nor README.md settles these. I saw each one, worst first.

1. **In a high-contrast theme the sliders can't be seen.** With forced colors, light or dark, Aim
   and Strength show no track or thumb until one has the focus. The play buttons are bare words.
2. **With a large default font, the page is wider than a phone.** At 24px and 390 × 844 it's 472
   wide.
3. **One swing's marker can cover another's.** On course 1's hole 4, with the starting swings, 3
   covers half of 2, and a click on the middle of 2 plays swing 3. On course 100's hole 3, only a
   sliver of 1 shows behind 2. The marker on top is the one that's played.
