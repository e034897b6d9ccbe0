// For generated tests, each of these draws one of so many choices, counting from 0.

pub type Of2 = Int where 0 <= it < 2
pub type Of3 = Int where 0 <= it < 3
pub type Of4 = Int where 0 <= it < 4
pub type Of8 = Int where 0 <= it < 8
