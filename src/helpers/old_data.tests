// Data folders that earlier releases really saved, and starting the server on one.
import server/scenarios { TestClient, anonymous, checkpoint, kill, start, write_file }
import ../reset
import ./accounts { mailed_code, signed_in }

// The data folder of the release before send-backs. Ann's usual puzzle is solved and accepted.
pub const saved_book = embed "saved_book/"

// The data folder of a release that allowed copies. Ann has published the usual puzzle twice.
pub const saved_copies = embed "saved_copies/"

// The data folder of the last release in which a space was an answer. Tess sent back "Pet Parade",
// and accepted it once Ann had added a space. She then sent back Ann's "Fish Tale".
pub const saved_spacing = embed "saved_spacing/"

pub fn start_on_old_data(folder: [(Str, [u8])]) {
  kill()
  for (name, bytes) in folder { write_file("old/{name}", bytes) }
  start(["DATA=old"])
}

// Keeps what has been saved since `start_on_old_data`.
pub fn restart_on_old_data() {
  kill()
  start(["DATA=old"])
}

// A test can't check a password that a real server hashed, so this resets theirs first.
pub fn old_member(name: Str) -> TestClient {
  since = checkpoint()
  anonymous().send(Server.reset.send_link("{name}@example.com"))
  anonymous().send(Server.reset.set_password(mailed_code(name, since), "a-password"))
  signed_in(name)
}
