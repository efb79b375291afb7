// All that the office lets a player know. The views are given this, and never the office itself.
import ./casefile { Casefile }
import ./clients { Client }
import ./correction { Change, Correction, changes, correct, is_acceptable, nearest_acceptable }
import ./form { Answer, Form }
import ./mapping { count_explained }
import ./office { Office }
import ./procedure { Desk, Stamp, stamp }
import ./queue { Applicant }

// An acceptable form for a client, and how it differs from the player's last attempt.
pub data Remedy { name: Text, form: Form, changes: List<Change> }

fn remedy(office: Office, file: Casefile, client: Client) -> Remedy {
  require office.clients.has(client)
  claim result.name == client.name and is_acceptable(office, client, result.form)

  attempt = file.sent.last_where(form => form.fits(client.particulars)) else client.form(Form())
  form = nearest_acceptable(office, client, attempt)
  Remedy { name: client.name, form, changes: changes(attempt, form) }
}

fn remedies(office: Office, file: Casefile) -> List<Remedy> {
  waiting = office.clients.filter(client => file.permit(office, client.particulars) is none)
  waiting.map(client => remedy(office, file, client))
}

pub type Disclosure {
  sent: List<Form>,
  pub readonly stamps: List<Stamp>,
  clients: List<Client>,
  permits: List<Form?>,
  own_permit: Form?,
  pub readonly clients_served: Int,
  pub readonly forms_to_win: Int?,
  pub readonly score: Int?,
  pub readonly stamps_explained: Int,
  pub readonly is_fee_halved: Bool,
  pub readonly regulations: List<Desk>?,
  pub readonly remedies: List<Remedy>,
  paid_for: List<Form>,
  corrections: List<Correction?>,
}
  claim @stamps.size == @sent.size and @clients.size == 3 and @permits.size == @clients.size
  claim @corrections.size == @paid_for.size

pub fn Disclosure.of(office: Office, file: Casefile) -> Disclosure {
  claim result.sent == file.sent
  claim result.stamps == file.sent.map(form => stamp(office.desks, form))
  claim result.clients == office.clients
  claim result.permits == office.clients.map(client => file.permit(office, client.particulars))
  claim result.own_permit == file.permit(office, Client.yourself().particulars)
  claim result.clients_served == file.permit_count(office)
  claim result.forms_to_win == file.forms_to_win(office)
  claim result.score == file.score(office)
  claim result.stamps_explained == count_explained(file.map, office.desks, file.sent)
  claim result.is_fee_halved == file.is_fee_halved(office)
  claim result.regulations == if file.is_closed { some(office.desks) } else { none }
  claim result.remedies == if file.is_closed { remedies(office, file) } else { [] }
  claim result.paid_for == file.receipts.map(receipt => receipt.form)
  claim result.corrections == file.receipts.map(receipt => correct(office, receipt.form))

  Disclosure {
    sent: file.sent,
    stamps: file.sent.map(form => stamp(office.desks, form)),
    clients: office.clients,
    permits: office.clients.map(client => file.permit(office, client.particulars)),
    own_permit: file.permit(office, Client.yourself().particulars),
    clients_served: file.permit_count(office),
    forms_to_win: file.forms_to_win(office),
    score: file.score(office),
    stamps_explained: count_explained(file.map, office.desks, file.sent),
    is_fee_halved: file.is_fee_halved(office),
    regulations: if file.is_closed { office.desks } else { none },
    remedies: if file.is_closed { remedies(office, file) } else { [] },
    paid_for: file.receipts.map(receipt => receipt.form),
    corrections: file.receipts.map(receipt => correct(office, receipt.form)),
  }
}

pub fn Disclosure.person(self, applicant: Applicant) -> Client {
  if applicant is :client(place) { @clients[place] } else { Client.yourself() }
}

pub fn Disclosure.permit_of(self, applicant: Applicant) -> Form? {
  if applicant is :client(place) { @permits[place] } else { @own_permit }
}

pub proof fn each_applicant_has_their_own_permit(
  office: Office,
  file: Casefile,
  applicant: Applicant,
) {
  spec known = Disclosure.of(office, file)
  claim known.person(applicant)
    == if applicant is :client(place) { office.clients[place] } else { Client.yourself() }
  claim known.permit_of(applicant) == file.permit(office, known.person(applicant).particulars)
}

pub fn Disclosure.stamp_of(self, form: Form) -> Stamp? {
  if @regulations is some(desks) { return stamp(desks, form) }
  @stamps[try @sent.find(form)]
}

pub proof fn a_stamp_costs_a_form(office: Office, file: Casefile, form: Form) {
  claim Disclosure.of(office, file).stamp_of(form)
    == if file.is_closed or file.sent.has(form) { some(stamp(office.desks, form)) } else { none }
}

pub fn Disclosure.correction_of(self, form: Form) -> Correction? {
  @corrections[try @paid_for.find(form)]
}

pub proof fn a_correction_costs_a_fee(office: Office, file: Casefile, form: Form) {
  claim Disclosure.of(office, file).correction_of(form)
    == if file.has_paid_for(form) { correct(office, form) } else { none }
}

pub type Offer = for_sale | clients_only

// What the clerk has to say about a returned form that he hasn't corrected, if anything.
pub fn Disclosure.offer(self, form: Form) -> Offer? {
  if @regulations is not none or @paid_for.has(form) { return none }
  if @stamp_of(form) is not some(:returned(_)) { return none }

  place = @clients.find_where(client => form.fits(client.particulars)) else return :clients_only
  if @permits[place] is none { :for_sale } else { none }
}

pub proof fn the_clerk_offers_what_he_sells(office: Office, file: Casefile, form: Form) {
  claim (Disclosure.of(office, file).offer(form) is some(:for_sale))
    == file.can_buy_correction(office, form)
}

// Two offices that have the same clients, and have given the same stamp to each form that was sent.
pub spec fn look_alike(file: Casefile, office: Office, other: Office) -> Bool {
  office.clients == other.clients
    and every form in file.sent { stamp(office.desks, form) == stamp(other.desks, form) }
}

pub proof fn stamps_decide_a_permit(
  file: Casefile,
  office: Office,
  other: Office,
  particulars: [Answer],
) {
  require look_alike(file, office, other)
  claim file.permit(office, particulars) == file.permit(other, particulars)
}

pub proof fn stamps_decide_the_score(file: Casefile, office: Office, other: Office) {
  require look_alike(file, office, other)
  claim file.permit_count(office) == file.permit_count(other)
  claim file.forms_to_win(office) == file.forms_to_win(other)
  claim file.score(office) == file.score(other)
}

// Until the regulations are read, two offices can't be told apart if they have the same clients,
// have given the same stamps, and have sold the same corrections. This covers any field that's
// added to a Disclosure later.
pub proof fn the_office_never_says_why(office: Office, other: Office, file: Casefile) {
  require not file.is_closed, look_alike(file, office, other)
  require every receipt in file.receipts {
    correct(office, receipt.form) == correct(other, receipt.form)
  }

  claim Disclosure.of(office, file) == Disclosure.of(other, file)

  stamps_decide_the_score(file, office, other)
  prove every client: Client {
    file.permit(office, client.particulars) == file.permit(other, client.particulars)
  } by {
    stamps_decide_a_permit(file, office, other, client.particulars)
  }

  prove Disclosure.of(office, file).clients == Disclosure.of(other, file).clients
}
