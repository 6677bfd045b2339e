// Decides whose activity an event is, from the links between sessions and accounts.
import json { Json }

// An empty id would join everyone who lacks one into a single visitor.
pub type Id = Text where not it.is_empty(), "can't be empty"

pub data Link is Json { session_id: Id, account_id: Id }

// Who an event says that it came from, or who it's credited to once the links are known.
pub type Visitor = account(Id) | anonymous(Id)

type Owner = only(Id) | several

pub type Sessions { owners: Map<Text, Owner>, pub readonly links: ProofOnly<List<Link>> }
  claim every link in @links {
    @owners.get(link.session_id) is some(owner)
      and (owner is :several or owner == :only(link.account_id))
  }
  claim every session, owner in @owners {
    match owner {
      :only(account) => is_linked(@links, session, account)
      :several => is_shared(@links, session)
    }
  }

pub spec fn is_linked(links: [Link], session: Str, account: Str) -> Bool {
  any link in links { link.session_id == session and link.account_id == account }
}

pub spec fn is_shared(links: [Link], session: Str) -> Bool {
  any a in links {
    any b in links {
      a.session_id == session and b.session_id == session and a.account_id != b.account_id
    }
  }
}

pub fn Sessions.new() -> Sessions {
  claim result.links.size == 0

  Sessions { owners: Map(), links: proof_only([]) }
}

pub fn Sessions.add(edit self, link: Link) {
  claim @links == old @links + [link]

  edit owner = @owners.get_or_insert(link.session_id, :only(link.account_id))
  if owner is :only(account) and account != link.account_id { owner = :several }
  @links = proof_only(@links + [link])
}

// Returns who gets the credit for an event from `sender`. That's nobody if it's anonymous and
// several accounts have used its session, since a guess could give one of them another's steps.
pub fn Sessions.credit(self, sender: Visitor) -> Visitor? {
  // No link moves an account's own activity to anyone else.
  claim if sender is :account(_) { result == sender }

  claim if sender is :anonymous(session) {
    match result {
      // A session's activity only goes to an account if no other account has used the session.
      some(:account(account)) => is_linked(@links, session, account)
        and every link in @links { link.session_id != session or link.account_id == account }
      some(:anonymous(same)) => same == session
        and every link in @links { link.session_id != session }
      none => is_shared(@links, session)
    }
  }

  :anonymous(session) = sender else return sender
  match @owners.get(session) {
    none => sender
    some(:only(account)) => :account(account)
    some(:several) => none
  }
}
