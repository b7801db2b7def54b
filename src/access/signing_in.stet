// Working out whose token a request came with.
part of access

// In order of rank, since the library knows a role by its number.
pub type Role = member | staff
pub Role is Json
pub Role is Row

// The first migration adds this account, which is staff. It can't have a stored token.
pub const admin_id = Id<Accounts>(1)

// Whose token a request came with. The admin's setting has no stored hash.
pub type Credential { pub readonly account_id: Id<Accounts>, token_hash: [u8; 32]? }

fn Credential.name(self) -> Text { "{@account_id}" }

data TokenOwner is Row { id: Id<Accounts>, role: Role }

// The admin's token is a setting. Every other is stored, as its hash.
pub fn sign_in(request: http.SignInRequest, admin_token: keys.Key) -> auth.SignIn<Credential> {
  proof = auth.verify_key("ADMIN_TOKEN", request.bearer(), admin_token) catch e {
    return auth.key_unavailable(e)
  }

  if proof is not none {
    admin = Credential { account_id: admin_id, token_hash: none }
    return auth.by_proof_lookup_with_id(proof, _ => :found(admin, Int(Role.staff)), Credential.name)
  }

  auth.by_hash_with_id(request.bearer(), find_token_owner, Credential.name)
}

fn find_token_owner(take hash: [u8; 32]) -> auth.LookupResult<Credential> {
  owner = Accounts.whole().find_by_token<TokenOwner>("token_hash", hash) else return :unknown
  :found(Credential { account_id: owner.id, token_hash: hash }, Int(owner.role))
}

// Fails with 401 if the token has been replaced since the request was signed in.
fn Credential.confirm(self, edit tx: Tx) {
  hash = @token_hash else return
  owner = Accounts.whole().any_owner_lookup_in<TokenOwner>(edit tx, "token_hash", hash)
  if owner is none { fail error.new(401, "That token has ended.") }
}
