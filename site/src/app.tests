import test_tabs { css, open_tab }

with test_tabs

test "each bolt's swatch is edged in its own ground color" {
  tab = open_tab("/")
  for at, print in prints.from_seed(1) {
    color = tab.color_at(css(".swatch:nth-of-type({at + 1})"), 2.0, 20.0)
    expect "#{color.r.hex(2)}{color.g.hex(2)}{color.b.hex(2)}" == print.dyes.ground
  }
}
