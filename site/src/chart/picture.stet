// The size of the big screen's picture, in its own coordinates. Every spot and drawing on it is
// laid out for this size, and style.css and views/wing_key.css allow for it too.
pub const picture_width = 1280
pub const picture_height = 760
