// The name of a zone, a product or a stocktake. Names are compared exactly, and are safe to print.
pub type Name = Text
  where not it.is_empty(), "can't be empty",
    it.chars.all(c => not c.is_unsafe_to_print()), "can't have control characters"

pub type Zone = Name
pub type Sku = Name
