// The way round a crit, for a student who is choosing words.
import server/backend { User }
import ./access
import ./state { Crit, State }
import ./wall
import ./wall { Card }

// `left` is how many paintings need the student's words, and `next_id` is the one to go to.
pub data Walk { left: Size, next_id: Text? }

// Goes on from a painting that the student is at. Returns none if they have no walk to make.
export query onward(user: User, db: State, thread_id: Text) -> Walk? {
  crit_id = try access.thread(db, user, thread_id, :read).crit_id
  if not is_walking(user, access.crit(db, user, crit_id, :read)) { return none }

  cards = wall.cards_of(db, user, access.paintings(db, user, crit_id))
  after(cards, cards.find_where(card => card.id == thread_id))
}

// Starts from the student's own painting. Returns none if they have no walk to make.
pub fn start(user: User, crit: Crit, cards: [Card]) -> Walk? {
  if not is_walking(user, crit) { return none }
  after(cards, cards.find_where(card => card.is_mine))
}

fn is_walking(user: User, crit: Crit) -> Bool {
  crit.stage is :looking and access.is_on_roll(user, crit)
}

// `cards` is in hanging order. With no `place` among them, it goes from the beginning.
fn after(cards: [Card], place: Size?) -> Walk {
  next = next_needed(cards.map(card => card.needs_my_words), place)
  Walk {
    left: cards.count(card => card.needs_my_words),
    next_id: next.map(at => Text(cards[at].id)),
  }
}

fn next_needed(needs: [Bool], place: Size?) -> Size? {
  // Nobody is told that they've finished while a painting needs them, or is sent to one that
  // doesn't.
  claim (result is none) == every needed in needs { not needed }
  claim if result is some(next) { next < needs.size and needs[next] }

  // They never walk past one that does.
  claim if result is some(next) {
    every other in 0..needs.size {
      if needs[other] {
        steps(next, place, needs.size) <= steps(other, place, needs.size)
      }
    }
  }

  if place is some(here) {
    for at in 0..needs.size {
      if at > here and needs[at] { return at }
    }
  }

  needs.find_where(needed => needed)
}

// How far it is to `target`, going forward round a room of `count` paintings.
spec fn steps(target: Int, place: Size?, count: Int) -> Int {
  here = place else return target
  if target > here { target - here } else { target + count - here }
}
