// The permits that a game has earned, and its score.
part of casefile

// The office doesn't read names, so any approved form with the right particulars is a permit.
spec fn earns_permit(form: Form, office: Office, particulars: [Answer]) -> Bool {
  form.fits(particulars) and stamp(office.desks, form) is :approved
}

pub fn Casefile.permit(self, office: Office, particulars: [Answer]) -> Form? {
  claim if result is some(form) {
    @sent.has(form) and form.fits(particulars) and stamp(office.desks, form) is :approved
  }

  claim if result is none {
    every form in @sent {
      not form.fits(particulars) or stamp(office.desks, form) is not :approved
    }
  }

  // The permit is the first such form, so sending another never changes it.
  claim every at in 0..@sent.size {
    if earns_permit(@sent[at], office, particulars)
        and (every earlier in 0..at { not earns_permit(@sent[earlier], office, particulars) }) {
      result == @sent[at]
    }
  }

  @sent.first_where(form => form.fits(particulars) and stamp(office.desks, form) is :approved)
}

pub fn Casefile.permit_count(self, office: Office) -> Int {
  claim result == office.clients.count(
    client => @sent.any(form => earns_permit(form, office, client.particulars))
  )

  office.clients.count(client => @permit(office, client.particulars) is not none)
}

// Whether the first `count` forms that were sent earn every client a permit.
spec fn Casefile.wins_within(self, office: Office, count: Int) -> Bool {
  every client in office.clients {
    any at in 0..@sent.size {
      at < count and earns_permit(@sent[at], office, client.particulars)
    }
  }
}

// Forms that are sent after the last permit, to finish the map, don't count against the player.
pub fn Casefile.forms_to_win(self, office: Office) -> Int? {
  claim (result is not none) == every client in office.clients {
    any form in @sent {
      form.fits(client.particulars) and stamp(office.desks, form) is :approved
    }
  }

  // This is the number of the form that won the game.
  claim if result is some(count) {
    1 <= count <= @sent.size and @wins_within(office, count) and not @wins_within(office, count - 1)
  }

  var needed = 0
  for client in office.clients {
    permit = try @permit(office, client.particulars)
    needed = max(needed, try @number_of(permit))
  }

  needed
}

pub fn Casefile.fees(self) -> Int { @receipts.sum(receipt => Int(receipt.fee)) }

pub fn Casefile.score(self, office: Office) -> Int? {
  claim (result is none) == (@forms_to_win(office) is none)
  claim if @forms_to_win(office) is some(forms) {
    result == some(forms + @receipts.sum(receipt => Int(receipt.fee)))
  }

  try @forms_to_win(office) + @fees()
}

// After a win nothing can be bought, so all that a move can do is to add forms or change the map.
pub proof fn a_winners_score_is_final(won: Casefile, later: Casefile, office: Office) {
  require won.score(office) is not none, later.receipts == won.receipts
  require later.sent.size >= won.sent.size and later.sent[..won.sent.size] == won.sent
  claim later.score(office) == won.score(office)
}
