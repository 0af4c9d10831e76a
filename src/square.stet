// One square of the flask. Temperatures are in thousandths of a degree, and one unit of heat warms
// one square by one unit of temperature.

pub const degree = 1000
pub const bath_temperature = 20 * degree

pub data Square { temperature: Int = bath_temperature }
