// Moves a city game's cars along lanes and through junctions.

pub module
