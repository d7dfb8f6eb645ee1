// One row of a bench's file.

// Much past this size, floating point can't keep a curve right to a millionth. It's also where the
// codes that meters log for an overload begin, such as 1E+9 and 9.9e37.
pub type Measured = F64 where it.abs() < 1e9

// x is the row's signal, on the law's axis.
pub data Row { line: Int, value: Measured, signal: Measured, x: Measured }
