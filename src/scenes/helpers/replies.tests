// Reads figures and refusals from the server's replies.
import server/scenarios { Reply }

pub fn id_of(reply: Reply) -> Int {
  expect reply.status() == 201
  reply.int_at("id")
}
