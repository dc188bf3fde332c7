// The weather elements that a grid holds, in the order that a paragraph words them.

// Values are whole numbers. Rain is a chance in percent. The others are in whichever units the
// phrase table uses, so their ranges leave room for all the usual ones.
pub type Value = i16 where min_value <= it <= max_value

pub const min_value = -200
pub const max_value = 500

pub table Element | lowest: Value | highest: Value {
  rain            | 0             | 100
  wind            | 0             | 500
  temperature     | -200          | 400
}

pub fn Element.allows(self, number: Int) -> Bool { @lowest <= number <= @highest }

// One T for each element.
pub data ByElement<T> { rain: T, wind: T, temperature: T }

pub fn by_element<T: Owned>(make: fn(Element) -> T) -> ByElement<T> {
  ByElement { rain: make(:rain), wind: make(:wind), temperature: make(:temperature) }
}

pub fn ByElement.of(self, element: Element) -> edit T {
  match element {
    :rain => @rain
    :wind => @wind
    :temperature => @temperature
  }
}
