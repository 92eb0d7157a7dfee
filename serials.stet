// Numbers that are never reused: endpoint ids, handles' generations and programs' serial numbers.

// At one step a nanosecond, this overflows after 292 years. It's a function so that the claims of
// `never panics` can make it their one exception.
pub fn advance(edit serial: Int) { serial += 1 }
