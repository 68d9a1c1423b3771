// The room that a sheet has below its heading, in tenths of a millimeter. With the heading, it fits
// sideways on both A4 and Letter.

pub const room_width = 2550
pub const room_height = 1680
