// A plain version of the spec. It keeps no counts, uses nothing of the package's, and finds the
// survivors by having the programs read all the mail that they can get at.

pub type Mail = letter(Int, List<Int>) | update(Int, List<Int>) | notice

pub data ModelEndpoint { partner: Int, is_open: Bool = true, queue: List<Mail> = [] }

// An endpoint's number is its position. `holds` has one entry for each handle that was ever issued,
// which is none once that handle has been released.
pub data Model {
  endpoints: List<ModelEndpoint> = [],
  holds: List<Int?> = [],

  // Programs are numbered in the order that they were started. `owners` is by hold.
  is_running: List<Bool> = [],
  owners: Map<Int, Int> = Map(),
}

pub fn Model.open_channel(edit self) {
  first = @endpoints.size
  @endpoints.extend([ModelEndpoint { partner: first + 1 }, ModelEndpoint { partner: first }])
  @holds.extend([some(first), some(first + 1)])
}

pub fn Model.is_partner_open(self, endpoint: Int) -> Bool {
  @endpoints[@endpoints[endpoint].partner].is_open
}

pub fn Model.send(edit self, from: Int, body: Int, take enclosed: List<Int>) {
  partner = @endpoints[from].partner
  @endpoints[partner].queue.push(:letter(body, enclosed))
}

// Returns whether it replaced one.
pub fn Model.send_update(edit self, from: Int, body: Int, take enclosed: List<Int>) -> Bool {
  partner = @endpoints[from].partner
  replaces = @endpoints[partner].queue.last() is some(:update(_, stale))
    and stale.all(endpoint => @handle_count(endpoint) > 0)
  if replaces { _ = @endpoints[partner].queue.pop() }
  @endpoints[partner].queue.push(:update(body, enclosed))
  replaces
}

pub fn Model.duplicate(edit self, hold: Int) { @issue(@endpoint(hold), via: hold) }

pub fn Model.receive(edit self, hold: Int) -> Mail? {
  endpoint = @endpoint(hold)
  if @endpoints[endpoint].queue.is_empty() { return none }
  mail = @endpoints[endpoint].queue.remove(0)
  for enclosed in mail.enclosed() { @issue(enclosed, via: hold) }
  if mail is :update(body, enclosed) { :letter(body, enclosed) } else { mail }
}

pub fn Model.release(edit self, hold: Int) {
  @holds[hold] = none
  @owners.swap_remove(hold)
  while @open().first_where(each => @handle_count(each) + @copy_count(each) == 0) is some(unheld) {
    @close(unheld)
  }
}

// Returns the open endpoints that no program could obtain, in order.
pub fn Model.stranded(self) -> List<Int> {
  var trial = copy self, hold = 0
  while hold < trial.holds.size {
    while trial.holds[hold] is not none and trial.receive(hold) is not none {}
    hold += 1
  }

  @open().filter(endpoint => trial.handle_count(endpoint) == 0)
}

// Returns the endpoints that it closed, in order.
pub fn Model.collect(edit self) -> List<Int> {
  stranded = @stranded()
  for endpoint in stranded { @close(endpoint) }
  stranded
}

// Returns the endpoints that it closed, in order.
pub fn Model.exit(edit self, program: Int) -> List<Int> {
  were_open = @open()
  for hold in @owned_by(program) { @release(hold) }
  @is_running[program] = false
  were_open.filter(endpoint => not @endpoints[endpoint].is_open)
}

pub fn Model.ready_holds(self, program: Int) -> List<Int> {
  @owned_by(program).filter(hold => not @endpoints[@endpoint(hold)].queue.is_empty())
}

pub fn Model.endpoint(self, hold: Int) -> Int { @holds[hold] else panic("the hold is in use") }

pub fn Model.open(self) -> List<Int> {
  List.filled_by(@endpoints.size, number => Int(number)).filter(each => @endpoints[each].is_open)
}

pub fn Model.handle_count(self, endpoint: Int) -> Int { @holds.count(hold => hold == endpoint) }

pub fn Model.copy_count(self, endpoint: Int) -> Int {
  @endpoints.sum(each => each.queue.sum(mail => mail.enclosed().count(sent => sent == endpoint)))
}

fn Model.issue(edit self, endpoint: Int, via: Int) {
  if @owners.get(via) is some(owner) { @owners[@holds.size] = owner }
  @holds.push(endpoint)
}

fn Model.owned_by(self, program: Int) -> List<Int> {
  @owners.keys().filter(hold => @owners[hold] == program).sorted()
}

fn Model.close(edit self, endpoint: Int) {
  partner = @endpoints[endpoint].partner
  @endpoints[endpoint] = ModelEndpoint { partner, is_open: false }
  if @endpoints[partner].is_open { @endpoints[partner].queue.push(:notice) }
}

fn Mail.enclosed(self) -> List<Int> {
  match self {
    :letter(_, enclosed) | :update(_, enclosed) => enclosed
    :notice => []
  }
}
