// Who is calling, and which rows they may reach. A statement takes each table from one of these
// functions, so a handler can't forget to keep a sewer to their own rows.

import error
import json { Json }
import keys
import sql { Everyone, Row, Writable }
import server/auth
import server/http { SignedIn }
import server/tables
import server/verbs { NoDatabase }
import ./ledger
import ./progress

// ## Callers

// The library knows a role by its position here.
pub type Role = sewer | checker | storekeeper | coordinator
pub Role is Json
pub Role is Row

// The first migration adds this account, which is a coordinator.
pub const admin_id = 1

data TokenOwner is Row { id: Int, role: Role }

// The admin's token is a setting. Every other is stored, as its hash.
pub fn sign_in(request: http.SignInRequest, admin_token: keys.Key) -> auth.SignIn<Text> {
  proof = auth.verify_key("ADMIN_TOKEN", request.bearer(), admin_token) catch e {
    return auth.key_unavailable(e)
  }

  if proof is not none {
    return auth.by_proof_lookup(proof, _ => :found("{admin_id}", Int(Role.coordinator)))
  }

  auth.by_hash(request.bearer(), hash => {
    owner = Accounts.whole().find_by_token<TokenOwner>("token_hash", hash) else return :unknown
    :found("{owner.id}", Int(owner.role))
  })
}

// Anyone with an account.
pub check User { pub readonly id: Int, role: Role }

pub fn User.is_staff(self) -> Bool { @role is not :sewer }

// The functions that change a sewer's records require these, so each route has to prove them.
pub spec fn User.may_change_store(self) -> Bool { @role is :storekeeper | :coordinator }
pub spec fn User.may_judge(self) -> Bool { @role is :checker | :coordinator }

pub spec fn User.may_record(self, event: ledger.Event) -> Bool {
  if event is :sew(_, _) { @role is not :sewer } else { @may_change_store() }
}

pub spec fn User.may_take(self, step: progress.Step) -> Bool {
  match step {
    :finish | :reopen => @role is not :checker
    :hand_in => @role is not :sewer
    :accept | :send_back | :scrap => @may_judge()
    :pay | :cancel => @role is :coordinator
  }
}

// Fails with 403 unless the caller has one of these roles.
fn user_among(allowed: [Role], caller: SignedIn<Text>) -> User {
  claim succeeds == allowed.any(role => Int(role) == caller.role)
  claim if succeeds { allowed.has(result.role) and Int(result.role) == caller.role }

  role = allowed.first_where(each => Int(each) == caller.role) else fail error.forbidden()
  User { id: caller.id.to_int() else panic("sign_in gives a number as the id"), role }
}

fn refused_roles(allowed: [Role]) -> List<Str> {
  Role.all.filter(role => not allowed.has(role)).map(role => role.name)
}

pub User is verbs.Caller<Text> {
  checks = []
  fn admit(take by: SignedIn<Text>, _given: (), edit _tx: NoDatabase) -> User {
    user_among(Role.all, by)
  }
}

pub check Coordinator { pub readonly user: User } where user.role is :coordinator

pub Coordinator is verbs.Caller<Text> {
  checks = refused_roles([:coordinator])
  fn admit(take by: SignedIn<Text>, _given: (), edit _tx: NoDatabase) -> Coordinator {
    Coordinator { user: user_among([:coordinator], by) }
  }
}

pub check Storekeeper { pub readonly user: User } where user.role is :storekeeper | :coordinator

pub Storekeeper is verbs.Caller<Text> {
  checks = refused_roles([:storekeeper, :coordinator])
  fn admit(take by: SignedIn<Text>, _given: (), edit _tx: NoDatabase) -> Storekeeper {
    Storekeeper { user: user_among([:storekeeper, :coordinator], by) }
  }
}

pub check Checker { pub readonly user: User } where user.role is :checker | :coordinator

pub Checker is verbs.Caller<Text> {
  checks = refused_roles([:checker, :coordinator])
  fn admit(take by: SignedIn<Text>, _given: (), edit _tx: NoDatabase) -> Checker {
    Checker { user: user_among([:checker, :coordinator], by) }
  }
}

// A checker, a storekeeper or a coordinator.
pub check Staff { pub readonly user: User } where user.role is not :sewer

pub Staff is verbs.Caller<Text> {
  checks = refused_roles([:checker, :storekeeper, :coordinator])
  fn admit(take by: SignedIn<Text>, _given: (), edit _tx: NoDatabase) -> Staff {
    Staff { user: user_among([:checker, :storekeeper, :coordinator], by) }
  }
}

// Deals with a sewer's time and pay. A sewer reaches only her own rows.
pub check SewerOrCoordinator { pub readonly user: User } where user.role is :sewer | :coordinator

pub SewerOrCoordinator is verbs.Caller<Text> {
  checks = refused_roles([:sewer, :coordinator])
  fn admit(take by: SignedIn<Text>, _given: (), edit _tx: NoDatabase) -> SewerOrCoordinator {
    SewerOrCoordinator { user: user_among([:sewer, :coordinator], by) }
  }
}

// Says which of a sewer's pieces are finished. A sewer reaches only her own rows.
pub check SewerOrStorekeeper { pub readonly user: User } where user.role is not :checker

pub SewerOrStorekeeper is verbs.Caller<Text> {
  checks = refused_roles([:sewer, :storekeeper, :coordinator])
  fn admit(take by: SignedIn<Text>, _given: (), edit _tx: NoDatabase) -> SewerOrStorekeeper {
    SewerOrStorekeeper { user: user_among([:sewer, :storekeeper, :coordinator], by) }
  }
}

// ## Tables

pub type Accounts {}

Accounts is tables.Shared {
  name = "account"
  fixed = ["role"]
}

pub fn accounts(user: User) -> Writable<Accounts, Everyone> {
  if user.role is :sewer { Accounts.rows().where("id = {user.id}") } else { Accounts.rows() }
}

pub type Materials {}

Materials is tables.Shared {
  name = "material"
  fixed = ["unit"]
}

pub fn materials(_: User) -> Writable<Materials, Everyone> { Materials.rows() }

pub type Deliveries {}
Deliveries is tables.Shared { name = "delivery" }

pub fn deliveries(_: Storekeeper) -> Writable<Deliveries, Everyone> { Deliveries.rows() }

pub type Sewers {}
Sewers is tables.Shared { name = "sewer" }

pub fn sewers(user: User) -> Writable<Sewers, Everyone> {
  if user.role is :sewer { Sewers.rows().where("id = {user.id}") } else { Sewers.rows() }
}

pub type SewerDates {}

SewerDates is tables.Shared {
  name = "sewer_date"
  fixed = ["sewer_id", "date"]
}

pub fn sewer_dates(user: User) -> Writable<SewerDates, Everyone> {
  own_if_sewer(user, SewerDates.rows())
}

pub type Holdings {}

Holdings is tables.Shared {
  name = "holding"
  fixed = ["sewer_id", "material_id"]
}

pub fn holdings(user: User) -> Writable<Holdings, Everyone> { own_if_sewer(user, Holdings.rows()) }

pub type Entries {}
Entries is tables.Shared { name = "entry" }

pub fn entries(user: User) -> Writable<Entries, Everyone> { own_if_sewer(user, Entries.rows()) }

pub type Designs {}

Designs is tables.Shared {
  name = "design"
  fixed = ["pay", "minutes", "repair_minutes"]
}

pub fn designs(_: User) -> Writable<Designs, Everyone> { Designs.rows() }

pub type Needs {}

Needs is tables.Shared {
  name = "need"
  fixed = ["design_id", "material_id", "quantity", "waste"]
}

pub fn needs(_: User) -> Writable<Needs, Everyone> { Needs.rows() }

pub type Pieces {}

Pieces is tables.Shared {
  name = "piece"
  fixed = ["design_id"]
}

// A sewer also reaches the repairs that she has been given, so a statement that's about her own
// pieces has to name their `sewer_id`.
pub fn pieces(user: User) -> Writable<Pieces, Everyone> {
  if user.role is not :sewer { return Pieces.rows() }
  Pieces.rows().where_any(["sewer_id = {user.id}", "mender_id = {user.id}"])
}

pub type Checks {}
Checks is tables.Shared { name = "piece_check" }

pub fn checks(user: User) -> Writable<Checks, Everyone> {
  if user.role is not :sewer { return Checks.rows() }
  Checks.rows().where("piece_id in (select piece.id from {pieces(user)})")
}

pub type Payments {}
Payments is tables.Shared { name = "payment" }

pub fn payments(user: User) -> Writable<Payments, Everyone> { own_if_sewer(user, Payments.rows()) }

pub type PaidPieces {}
PaidPieces is tables.Shared { name = "paid_piece" }

pub fn paid_pieces(_: Coordinator) -> Writable<PaidPieces, Everyone> { PaidPieces.rows() }

pub type Parade {}
Parade is tables.Shared { name = "parade" }

pub fn parade(_: User) -> Writable<Parade, Everyone> { Parade.rows() }

pub type Moves {}
Moves is tables.Shared { name = "move" }

pub fn moves(user: User) -> Writable<Moves, Everyone> {
  if user.role is not :sewer { return Moves.rows() }
  Moves.rows().where_any(["from_sewer_id = {user.id}", "to_sewer_id = {user.id}"])
}

fn own_if_sewer<T: sql.Named>(
  user: User,
  take rows: Writable<T, Everyone>,
) -> Writable<T, Everyone> {
  if user.role is :sewer { rows.where("sewer_id = {user.id}") } else { rows }
}
