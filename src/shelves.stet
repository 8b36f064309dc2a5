// One shelf.
import ./call_numbers { Range }

pub data Shelf { range: Range }
