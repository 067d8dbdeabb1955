// How much timber a tower setup or a line has to add for a plan to be sound.
pub data Minimums { setup: Size = 0, line: Size = 0 }

// Even if its minimum is 0, each has to add some timber. This is the least there can be.
const some_timber = 1

pub fn Minimums.least_for_setup(self) -> Int { max(@setup, some_timber) }
pub fn Minimums.least_for_line(self) -> Int { max(@line, some_timber) }
