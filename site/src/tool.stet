// A button of the top bar, which shows an icon and has its label as a tip.
import icons { Icon }

pub view Tool(label: Str, icon: icons.Drawing, ...button) {
  <button class="ghost icon" aria-label={label} data-tip={label} ...><Icon name={icon}/></button>
}
