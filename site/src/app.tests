import test_tabs { css, open_tab }

with test_tabs

test "all forty butterflies are drawn" { expect open_tab("/").count(css(".butterfly")) == 40 }
