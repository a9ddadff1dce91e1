// The example files, for the tests to start from.
pub const rules: [u8] = embed "../examples/rules.json"
pub const parcel: [u8] = embed "../examples/parcel.json"
pub const worksheet: [u8] = embed "../examples/worksheet.txt"
pub const origin_rules: [u8] = embed "../examples/origin_rules.json"
pub const origin_parcel: [u8] = embed "../examples/origin_parcel.json"
