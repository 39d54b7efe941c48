// Who counts as a student, on the screens that a tutor sees.
import ../../src/people { Person }

// Anyone else can't hang or choose, even if they're still on a roll.
pub fn is_in_class(person: Person) -> Bool { person.role is :student and not person.is_disabled }
