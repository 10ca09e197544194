// Which file each idempotency key stands for. The library knows whether a key is in use, and by
// which route, but it doesn't compare forms. So it takes any two uploads for the same request.
import error
import multipart { UploadedFile }
import sha256
import server/auth { Owner }
import server/db { Tx }
import server/http { SignedIn }
import server/repeats
import ./access { Bearer }

// The library's key lasts a day, and the record of its file mustn't go first.
const kept_for = 48h

// A key as one upload sent it. `repeats.key` can compare a file, but keys that it makes aren't the
// ones that the other routes use.
pub type UploadKey {
  archivist: Owner,
  shared_key: repeats.Key,
  key_hash: List<u8>,
  pub readonly file_hash: List<u8>,
}

fn hash(bytes: [u8]) -> List<u8> { concat([sha256.sha256(bytes)]) }

pub fn hash_of(file: UploadedFile) -> List<u8> {
  hash(hash(file.header.client_file_name) + hash(file.content))
}

pub fn sent_with(call: http.Call<SignedIn<Bearer>>, file: UploadedFile) -> UploadKey? {
  claim if succeeds and result is some(key) { key.file_hash == hash_of(file) }

  shared_key = try repeats.key_sent(call)
  text = call.request.header_bytes("idempotency-key") else panic("a key was sent")

  // The largest file takes about 75 ms, and other requests shouldn't have to wait for that.
  file_hash = call.request.compute(() => hash_of(file))
  UploadKey { archivist: call.by.owner(), shared_key, key_hash: hash(text), file_hash }
}

// Fails unless the key is free. No other request can then have it until this transaction ends.
pub fn UploadKey.reserve(self, edit tx: Tx) {
  claim if succeeds {
    last Tx.claim_key returned found and found is :first | :lapsed
  }

  claim before already_done() {
    last UploadKey.saved_file_hash returned some(saved) and saved == @file_hash
  }

  match tx.claim_key(copy @shared_key) {
    :first | :lapsed => {}
    :same(_) if @saved_file_hash(edit tx) == @file_hash => fail already_done()
    :same(_) | :different(_) => fail key_reused()
    :running => fail repeats.still_running()
    :unsettled => fail repeats.unsettled()
  }
}

// It's none for a key that was used by a build which didn't record files.
fn UploadKey.saved_file_hash(self, edit tx: Tx) -> List<u8>? {
  tx.one<List<u8>>(
    "select file_hash from {access.upload_keys(@archivist)} where key_hash = {@key_hash}"
  )
}

// Call this once the file is saved, in the same transaction.
pub fn UploadKey.use_up(self, edit tx: Tx) {
  keys = access.upload_keys(@archivist)
  tx.execute("delete from {keys} where key_hash = {@key_hash} or used_at < now() - {kept_for}")
  tx.execute("insert into {keys} (key_hash, file_hash) values ({@key_hash}, {@file_hash})")
  tx.remember("")  // The library keeps no reply to a form.
}

// These two are worded as the library's are, and have its x-key-conflict header.
fn already_done() -> error.Error {
  error.new_with_cause(
    409,
    "this key was already used, and the original response isn't sent again. Fetch the current state instead",
    :key_conflict,
    code: "already_done",
  )
}

fn key_reused() -> error.Error {
  error.new_with_cause(
    409,
    "this key was already used for a different request",
    :key_conflict,
    code: "key_reused",
  )
}
