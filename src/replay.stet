// A commercial that's part way through its history. It remembers, for the proofs alone, what it has
// been given, and always agrees with that.
import time { Date }
import ./commercial { Commercial }
import ./dossier { Entry }
import ./events { Contract }
import ./proving/history {
  day_of, ends_by, explains, explains_all, has_cast, has_signed, has_versions, may_follow, terms_of,
}

pub type Replay {
  pub readonly ad: Commercial,
  pub readonly signed: ProofOnly<List<Contract>> = proof_only([]),
  pub readonly done: ProofOnly<List<Entry>> = proof_only([]),
}
  claim has_signed(@signed, @ad)
  claim ends_by(@done, @ad.today) and explains_all(@signed, @done, @ad)
  claim has_versions(@done, @ad)

pub fn Replay.new(date: Date) -> Replay {
  claim result.signed.is_empty() and result.done.is_empty()

  Replay { ad: Commercial(date) }
}

pub fn Replay.sign(edit self, contract: Contract) {
  proved require @done.is_empty()

  claim if succeeds {
    identical(@signed, old @signed + [contract]) and @done.is_empty()
  }

  @ad.sign(contract)
  proof history.explains_new(contract, @ad.accounts[contract.performer])
  @signed = proof_only(@signed + [contract])
}

pub fn Replay.advance_to(edit self, date: Date) {
  claim @ad.today == date.day_number()
  claim identical(@signed, old @signed) and identical(@done, old @done)

  @ad.advance_to(date) catch _ { panic("a history is replayed in order of date") }
  prove every contract in @signed {
    explains(@done, terms_of(contract), @ad.accounts[contract.performer])
  } by {
    spec name = contract.performer
    history.explains_wait(@done, terms_of(contract), (old @ad).accounts[name], @ad.accounts[name])
  }
}

pub fn Replay.enter(edit self, entry: Entry) {
  proved require may_follow(@done, entry)

  claim if succeeds {
    identical(@signed, old @signed) and identical(@done, old @done + [entry])
  }

  @advance_to(entry.date)
  spec before = @ad
  @ad.record(entry.event.value)
  prove every contract in @signed {
    explains(@done + [entry], terms_of(contract), @ad.accounts[contract.performer])
  } by {
    spec name = contract.performer
    history.explains_entry(
      @done,
      entry,
      terms_of(contract),
      before.accounts[name],
      @ad.accounts[name],
    )
  }

  prove every version, cast in @ad.casts {
    has_cast(@done + [entry], version, cast, @ad.today)
  } by {
    history.cast_after_entry(@done, entry, version, cast)
  }

  @done = proof_only(@done + [entry])
}
