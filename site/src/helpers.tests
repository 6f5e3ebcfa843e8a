import ./grid { Cell }

pub fn at(x: Int, y: Int) -> Cell { Cell { x, y } }
