// A commercial that's part way through its history. It remembers, for the proofs alone, what it has
// been given, and always agrees with that.
import time { Date }
import ./commercial { Commercial }
import ./dossier { Entry }
import ./events { Contract }
import ./history { day_of, ends_by, explains, explains_all, has_cast, has_signed, has_versions }

pub type Replay {
  pub readonly ad: Commercial,
  pub readonly signed: ProofOnly<List<Contract>> = proof_only([]),
  pub readonly done: ProofOnly<List<Entry>> = proof_only([]),
}
  claim has_signed(@signed, @ad)
  claim ends_by(@done, @ad.today) and explains_all(@done, @ad)
  claim has_versions(@done, @ad)

pub fn Replay.new(date: Date) -> Replay {
  claim result.signed.is_empty() and result.done.is_empty()

  Replay { ad: Commercial(date) }
}

pub fn Replay.sign(edit self, contract: Contract) {
  proved require @done.is_empty()

  claim if succeeds {
    identical(@signed, old @signed + [contract]) and @done.is_empty()
  }

  @ad.sign(contract)
  @signed = proof_only(@signed + [contract])
  prove every name, account in @ad.accounts { explains(@done, name, account) } by {
    if name == contract.performer { history.explains_new(name, account) }
  }
}

pub fn Replay.advance_to(edit self, date: Date) {
  claim @ad.today == date.day_number()
  claim identical(@signed, old @signed) and identical(@done, old @done)

  @ad.advance_to(date) catch _ { panic("a history is replayed in order of date") }
  prove every name, account in @ad.accounts { explains(@done, name, account) } by {
    history.explains_wait(@done, name, (old @ad).accounts[name], account)
  }
}

pub fn Replay.enter(edit self, entry: Entry) {
  claim if succeeds {
    identical(@signed, old @signed) and identical(@done, old @done + [entry])
  }

  @advance_to(entry.date)
  spec before = @ad
  @ad.record(entry.event.value)
  prove every name, account in @ad.accounts { explains(@done + [entry], name, account) } by {
    history.explains_entry(@done, entry, name, before.accounts[name], account)
  }

  prove every name, account in @ad.accounts { account.has_terms_of(before.accounts[name]) }
  prove every version, cast in @ad.casts {
    has_cast(@done + [entry], version, cast, @ad.today)
  } by {
    history.cast_after_entry(@done, entry, version, cast)
  }

  @done = proof_only(@done + [entry])
}
