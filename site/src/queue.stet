// Who can be called to the counter. A client is known by their place among the office's three.
pub type Place = Int where 0 <= it <= 2
pub type Applicant = yourself | client(Place)

pub const all_clients: List<Applicant> = [:client(0), :client(1), :client(2)]
pub const all_applicants: List<Applicant> = [Applicant.yourself] + all_clients
