// Filling an opening, moving it, and the hours that it gives its taker.
part of openings

pub fn Opening.fill(edit self, name: Str, now: Moment) {
  require @status is :open and @offers.get(name)?.answer is some(:yes(_))
  claim every who: Text { @times_for(who).shift == @posting.shift }
  claim @award?.last_sent == @posting.shift

  @status = :filled(name)
  @award = Award { taker: name, offered: @posting.shift, last_sent: @posting.shift }
  @note(:chosen(name, @volunteers().filter(other => other != name)), now)
}

pub fn Opening.is_filled_by(self, name: Str) -> Bool { @status is :filled(taker) and taker == name }

pub fn Opening.move(edit self, shift: Span, now: Moment) {
  require @status is :filled(_)

  @note(:moved(@posting.shift), now)
  if @posting.rota_of is not none { @posting.rota_times = @posting.rota_shift() }
  @posting.shift = shift
}

// Returns the hours of this opening that count toward this person's rest rules.
pub fn Opening.hours_of(self, name: Str) -> Span? {
  claim every hours: Span { (result == hours) == @counts_as_work(name, hours) }

  match @status {
    :filled(_) if @is_filled_by(name) => @posting.shift
    :canceled if @worked is some(part) and part.name == name => part.hours
    else => none
  }
}

// These hours are this person's cover, or what they had worked of it when it was canceled.
pub spec fn Opening.counts_as_work(self, name: Str, hours: Span) -> Bool {
  match @status {
    :filled(chosen) => chosen == name and hours == @posting.shift
    :canceled => @worked is some(part) and part.name == name and part.hours == hours
    :open | :unfilled => false
  }
}
