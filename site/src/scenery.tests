import test_tabs { BrowserTab, css, open_tab }
import ./designer { design }
import ./player { miniature, play }

with test_tabs

fn place(tab: BrowserTab, selector: Str) -> Text? { tab.attribute(css(selector), "transform") }

test "a hole's tee, cup, walls and sand are drawn where the rules have them" {
  tab = open_tab("/")
  play(tab, 2, [])
  hole = design(1).holes[1]
  for picture in [".stage", miniature(2)] {
    expect place(tab, "{picture} .tee") == "translate(150 350)"
    expect place(tab, "{picture} .cup") == "translate(566.44 589.73)"
    expect place(tab, "{picture} .flag") == "translate(566.44 589.73)"
    expect tab.attribute(css("{picture} .cup"), "r") == "34"
    expect tab.attribute(css("{picture} .rail"), "d") == open_ground(hole.green)

    patch = hole.green.sand[0]
    sand = css("{picture} .sand[transform='{moved_to(patch.center)}']")
    expect tab.attribute(sand, "r") == "{F64(patch.radius) / 100.0}"
    expect tab.count(css("{picture} .sand")) == hole.green.sand.size
  }
}

test "each picture is cut out by its own mask" {
  tab = open_tab("/")
  for picture in 0..=9 { expect tab.count(css("g[mask='url(#turf-{picture})']")) == 1 }
}

test "each stroke's trail has the color of its swing" {
  tab = open_tab("/")
  play(tab, 2, [3, 2, 2])
  for picture in [".stage", miniature(2)] {
    expect [1, 2, 3].map(number => tab.count(css("{picture} .trail.swing-{number}"))) == [0, 2, 1]
    expect place(tab, "{picture} .lie.swing-3") == "translate(150 350)"
  }
}
