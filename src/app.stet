// The state of the interface, and what the agent can do to it.
import ./block { Block }
import ./dates { Day }
import ./desk { Desk, Opening, Slot }
import ./folder { Folder, StaleSheets }
import ./forms { ExtensionForm, InquiryForm, OfferForm }
import ./hotel { Hotel, Refusal, Shortage }
import ./inquiry { Inquiry }
import ./letter { Letter }
import ./money { Money }
import ./nearby { Suggestion }
import ./price { Price }
import ./problem { Problem }
import ./property { Appraisal }

// How long a new day's screen is up before a key can agree to what it says.
const time_to_notice = 1s

pub type Notice = news(Text) | warning(Text)

// What has the screen and the keys.
pub type Mode =
  | queue
  | nights
  | entering(InquiryForm)
  | offering(OfferForm)
  | extending(ExtensionForm)
  | reading(Letter)
  | accepting(Slot)
  | releasing(Slot)
  // The spreadsheets leave no room for some holds. At the start there's no desk to go back to.
  | bumping(opening: Opening, is_starting: Bool)

// The price that a form last showed, and what it was for.
data FormAppraisal { hotel_index: Size, block: Block, appraisal: Appraisal }

pub type App {
  pub readonly home: Folder,
  pub readonly desk: Desk,
  pub readonly queue: List<Slot>,
  pub readonly row: Size = 0,
  // The break-even rates from before the latest change, by inquiry number.
  pub readonly earlier_rates: Map<Size, Money> = Map(),
  // The selected inquiry's alternatives: other dates, and fewer rooms if it has no room on its own.
  pub readonly better_dates: List<Suggestion> = [],
  pub readonly what_fits: Price? = none,
  pub notice: Notice? = none,
  pub mode: Mode = :queue,
  // If the day has only just changed, the idle time until which a key was meant for yesterday's
  // screen.
  new_day_until: Duration? = none,
  form_appraisal: FormAppraisal? = none,
}
  claim if @form_appraisal is some(kept) {
    kept.hotel_index < @desk.properties.size
      and kept.appraisal == @desk.properties[kept.hotel_index].value.recall_or_appraise(kept.block)
  }

pub fn App.new(take home: Folder, take opening: Opening) -> App {
  var app = App { home, desk: opening.desk, queue: opening.desk.queue() }
  app.announce_expired(opening.expired)
  app.find_alternatives()
  if not opening.bumped.is_empty() { app.mode = :bumping(opening, true) }
  app
}

// None only if the queue is empty.
pub fn App.selected(self) -> Slot? { @queue.get(@row) }

pub fn App.select(edit self, row: Size) {
  if row == @row { return }
  @row = row
  @notice = none
  @find_alternatives()
}

fn App.find_alternatives(edit self) {
  @better_dates.clear()
  @what_fits = none
  if @selected() is some(slot) and @desk.inquiry(slot).status is :waiting {
    asked = @desk.inquiry(slot).request.block
    @better_dates = nearby.better_dates(@desk.property(slot), asked)
    @what_fits = @desk.property(slot).what_fits(asked)
  }
}

// A form is drawn several times for each key, so this keeps its last price beside those that the
// desk keeps.
pub fn App.recall_or_appraise(edit self, slot: Slot, block: Block) -> Appraisal {
  claim result == @desk.property(slot).recall_or_appraise(block)

  if @form_appraisal is some(kept)
      and kept.hotel_index == slot.hotel_index
      and kept.block == block {
    return kept.appraisal
  }

  appraisal = @desk.property(slot).recall_or_appraise(block)
  @form_appraisal = FormAppraisal { hotel_index: slot.hotel_index, block, appraisal }
  appraisal
}

// A clock that's set back is ignored, since released rooms may have been offered to someone else.
pub fn App.advance_to(edit self, today: Day, idle_time: Duration) {
  claim @desk.today == max(old @desk.today, today)
  claim if today > old @desk.today and old @mode is not :bumping(_, _) {
    identical(@desk, (old @desk).on_day(today))
  }

  if @new_day_until is some(end) and idle_time >= end { @new_day_until = none }
  if today <= @desk.today { return }
  @new_day_until = idle_time + time_to_notice
  @announce_expired(desk.expiring_by(@desk.records(), today))
  @show(@desk.on_day(today))

  // Yesterday's question may no longer be the right one.
  :bumping(earlier, is_starting) = @mode else return
  opening = earlier.on_day(today)
  if opening.bumped.is_empty() {
    @show(opening.desk)
    @mode = :queue
  } else {
    @mode = :bumping(opening, is_starting)
  }
}

fn App.announce_expired(edit self, numbers: [Size]) {
  if numbers.is_empty() { return }
  count = numbers.size.with_noun("offer", "offers")
  listed = numbers.map(number => "#{number}").join(", ")
  @notice = :news("{count} expired, and the queue was priced again: {listed}")
}

// The selection stays with its inquiry, wherever that moves to.
fn App.show(edit self, take next: Desk) {
  number = @selected().map(slot => @desk.inquiry(slot).number)
  @earlier_rates.clear()
  for slot in @queue {
    if @desk.kept_appraisal(slot) is some(:priced(price)) {
      @earlier_rates[@desk.inquiry(slot).number] = price.break_even
    }
  }

  @queue = next.queue()
  @form_appraisal = none
  @desk = next
  @go_to(number)
}

fn App.go_to(edit self, number: Size?) {
  @row = @queue.find_where(slot => @desk.inquiry(slot).number == number) else 0
  @find_alternatives()
}

pub fn App.submit_inquiry(edit self, form: InquiryForm) {
  request = form.request(@desk.today)
  if form.slot is some(slot) {
    return @change_hotel(slot.hotel_index, hotel => hotel.amend(slot.index, request))
  }

  added = Inquiry { number: @desk.next_number(), request }
  @change_hotel(form.hotel_index(@desk.hotel_names()), hotel => hotel.add_inquiry(added))
  @go_to(added.number)
}

pub fn App.submit_offer(edit self, form: OfferForm) {
  // No offer is made from spreadsheets that have since changed.
  claim before Folder.save(_, saved) {
    last Folder.read_sheets(_) returned found and found == saved.files.value
  }

  // No letter promises rooms that weren't first held and saved.
  claim before Folder.save_letter(_, _) { Hotel.make_offer returned _ and Folder.save returned _ }

  // It's the letter for the offer that she entered, which is live on the desk that was last saved.
  claim before Folder.save_letter(_, written) {
    last Folder.save(_, saved) returned _
      and form.offer(old @desk) returns offer
      and saved.inquiry(form.slot).status == :offered(offer)
      and written
        == Letter.new(saved.property(form.slot).hotel.name, saved.inquiry(form.slot), offer)
  }

  @home.check_sheets(@desk.files.value)
  offer = form.offer(@desk)
  @change_hotel(form.slot.hotel_index, hotel => hotel.make_offer(form.slot.index, offer))
  @open_letter(form.slot)
}

pub fn App.submit_extension(edit self, form: ExtensionForm) {
  // No offer is extended from spreadsheets that have since changed.
  claim before Folder.save(_, saved) {
    last Folder.read_sheets(_) returned found and found == saved.files.value
  }

  // The letter is for the saved offer, which is live through the day that she entered.
  claim before Folder.save_letter(_, _) { Hotel.extend returned _ and Folder.save returned _ }
  claim before Folder.save_letter(_, written) {
    last Folder.save(_, saved) returned _
      and form.chosen_day(old @desk) returns last_day
      and saved.inquiry(form.slot).status is :offered(offer)
      and offer.expires == last_day
      and written
        == Letter.new(saved.property(form.slot).hotel.name, saved.inquiry(form.slot), offer)
  }

  // The letter with the old last day is never left as the latest without her being told.
  claim if succeeds { Folder.save_letter returned _ }

  @home.check_sheets(@desk.files.value)
  today = @desk.today
  expires = form.chosen_day(@desk)
  @change_hotel(form.slot.hotel_index, hotel => hotel.extend(form.slot.index, today, expires))
  @open_letter(form.slot)
}

// Shows a live offer's letter, and saves it.
pub fn App.open_letter(edit self, slot: Slot) {
  claim before Folder.save_letter(_, written) {
    (old @desk).inquiry(slot).status is :offered(offer)
      and written
        == Letter.new((old @desk).property(slot).hotel.name, (old @desk).inquiry(slot), offer)
  }

  answered = @desk.inquiry(slot)
  :offered(offer) = answered.status else fail Problem(Refusal.no_live_offer.message)
  written = Letter.new(@desk.property(slot).hotel.name, answered, offer)
  @mode = :reading(written)
  file = @home.save_letter(written) catch e {
    fail Problem("{e}. The rooms are held all the same.")
  }

  @notice = match file {
    some(name) => :news("This letter is in letters/{name}")
    none => :news("You're only looking, so this letter wasn't written.")
  }
}

pub fn App.accept(edit self, slot: Slot) {
  // No group is confirmed on spreadsheets that have since changed.
  claim before Folder.save(_, saved) {
    last Folder.read_sheets(_) returned found and found == saved.files.value
  }

  @home.check_sheets(@desk.files.value)
  today = @desk.today
  @change_hotel(slot.hotel_index, hotel => hotel.accept(slot.index, today))
}

pub fn App.decline(edit self, slot: Slot) {
  @change_hotel(slot.hotel_index, hotel => hotel.decline(slot.index))
}

pub fn App.reopen(edit self, slot: Slot) {
  @change_hotel(slot.hotel_index, hotel => hotel.reopen(slot.index))
}

pub fn App.reload(edit self) {
  opening = desk.open(@home.read_sheets(), @desk.records(), @desk.today)
  if opening.bumped.is_empty() {
    @show(opening.desk)
    @notice = :news("The spreadsheets were loaded, and the queue was priced again.")
  } else {
    @mode = :bumping(opening, false)
  }
}

// Agrees to the question about the holds that the spreadsheets leave no room for.
pub fn App.release_bumped(edit self, opening: Opening) {
  // No group is released on spreadsheets that have changed since the question came from them.
  claim before Folder.save(_, saved) {
    last Folder.read_sheets(_) returned found
      and found == saved.files.value
      and identical(saved, opening.desk)
  }

  @home.check_sheets(opening.desk.files.value)
  @commit(opening.desk)
}

fn App.change_hotel(edit self, index: Size, change: fn(edit Hotel) fails Refusal | Shortage) {
  claim if succeeds { App.commit returned _ } else { identical(self, old self) }

  next = @desk.changed(index, change) catch e { fail Problem("{e}") }
  @commit(next)
}

// A change takes effect only once it's saved.
fn App.commit(edit self, take next: Desk) {
  claim if succeeds {
    identical(@desk, old next) and last Folder.save(_, saved) returned _ and identical(saved, @desk)
  } else {
    identical(self, old self)
  }

  @home.save(next)
  @show(next)
  @mode = :queue
}

// Runs one of the agent's actions, and tells her if it fails.
pub fn App.attempt(edit self, action: fn(edit App) fails Problem | StaleSheets) {
  if @new_day_until is not none {
    @notice = :warning("It's a new day, so nothing was done. Check the screen, and try again.")
    return
  }

  @notice = none
  action(edit self) catch e {
    @notice = match e {
      Problem(problem) => :warning("Sorry, {problem}")
      StaleSheets(stale) => :warning("Sorry, {stale.reason}. {@mode.how_to_reload()}")
    }
  }
}

// Until the question at the start is answered, there's no queue to reload from.
fn Mode.how_to_reload(self) -> Str {
  if self is :bumping(_, is_starting) and is_starting {
    "Please quit and start again to reload."
  } else {
    "Press Esc, then r to reload."
  }
}

pub fn App.go_back(edit self) {
  @mode = :queue
  if @notice is some(:warning(_)) { @notice = none }
}
