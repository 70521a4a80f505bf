// The scanner's relays, which break before they make.
import ./channels { Channel }

// From one relay's opening to the next one's closing.
pub const break_time = 3ms

const max_remembered = 100

// One closing of a relay. `opened_at` is none if it hasn't been told to open.
pub data Contact { channel: Channel, closed_at: Duration, opened_at: Duration? = none }

pub fn Contact.is_closed(self, time: Duration) -> Bool {
  @closed_at <= time and not (@opened_at is some(opened_at) and opened_at <= time)
}

spec fn opens_before(earlier: Contact, later: Contact) -> Bool {
  earlier.opened_at is some(opened_at) and opened_at + 3ms <= later.closed_at
}

spec fn is_same_closing(now: Contact, before: Contact) -> Bool {
  now.channel == before.channel
    and now.closed_at == before.closed_at
    and (before.opened_at is none or now.opened_at == before.opened_at)
}

// Each closing that had happened by `time` is still in its place.
pub spec fn keeps_closings(now: Relays, before: Relays, time: Duration) -> Bool {
  every at, was in before.contacts {
    if was.closed_at <= time {
      now.contacts.get(at) is some(kept) and is_same_closing(kept, was)
    }
  }
}

// The latest contacts, oldest first. The last may still be on its way to closing.
pub type Relays { pub readonly contacts: List<Contact> = [] }
  claim @contacts.size <= max_remembered
  claim every contact in @contacts {
    if contact.opened_at is some(opened_at) { contact.closed_at <= opened_at }
  }

  // A relay has been open for 3 ms before any later one closes.
  claim every later in 0..@contacts.size {
    every earlier in 0..later { opens_before(@contacts[earlier], @contacts[later]) }
  }

pub fn Relays.new() -> Relays { Relays {} }

// Switches to a channel, and returns when its relay closes, or closed if it's connected already.
pub fn Relays.connect(edit self, channel: Channel, now: Duration) -> Duration {
  proved require every contact in @contacts { (contact.opened_at else now) <= now }
  claim @contacts.last() == Contact { channel, closed_at: result }

  // The gap doesn't depend on what's remembered: it's there even before the first contact.
  claim result == now + 3ms or @contacts == old @contacts

  // The relay before it isn't forgotten, so the rule on the gap really covers that one.
  claim if (old @contacts).last() is some(previous) and previous.closed_at <= now {
    @contacts == old @contacts
      or (@contacts.get(@contacts.size - 2) is some(kept) and is_same_closing(kept, previous))
  }

  if @contacts.last() is some(last) and last.channel == channel and last.opened_at is none {
    return last.closed_at
  }

  @release(now)
  closed_at = now + break_time
  if @contacts.size == max_remembered { @contacts.remove(0) }
  @contacts.push(Contact { channel, closed_at })
  closed_at
}

// Opens whichever relay is closed. One that's still on its way never closes.
pub fn Relays.release(edit self, now: Duration) {
  claim every contact in @contacts { contact.opened_at is not none }
  claim @contacts.size <= old @contacts.size and keeps_closings(self, old self, now)
  claim every at, contact in @contacts { is_same_closing(contact, (old @contacts)[at]) }

  edit last = @contacts.last() else return
  if last.opened_at is not none { return }
  if last.closed_at <= now { last.opened_at = now } else { _ = @contacts.pop() }
}

pub fn Relays.closed_channels(self, time: Duration) -> List<Channel> {
  @contacts.filter(contact => contact.is_closed(time)).map(contact => contact.channel)
}

// Two relays that were closed together would short their sources to each other.
pub proof fn never_shorts_two_sources(relays: Relays, one: Size, other: Size, time: Duration) {
  require one < other < relays.contacts.size
  claim not (relays.contacts[one].is_closed(time) and relays.contacts[other].is_closed(time))
}
