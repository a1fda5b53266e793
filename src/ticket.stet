// Anyone can forge the sender of a datagram. So an instrument first asks for a ticket, and shows it
// in every later datagram to prove that it can receive at its address. The relay stores nothing
// until then.
import addr
import codec
import keys
import net

// Stands for one run of one instrument. `issued` is the time since the relay started.
pub type Ticket { pub readonly peer: net.Peer, pub readonly issued: Duration }

fn endpoint_of(peer: net.Peer) -> addr.Endpoint {
  peer.endpoint() else panic("a UDP sender has an address")
}

pub fn address_of(peer: net.Peer) -> addr.Addr { endpoint_of(peer).address.unmapped() }

fn signed_part(peer: net.Peer, issued_ms: Int) -> keys.Message {
  address: Text = "{endpoint_of(peer)}"
  "ticket {address} {issued_ms}"
}

// Returns none if the signing was interrupted, as it is by a shutdown.
pub fn issue(key: keys.Key, peer: net.Peer, now: Duration) -> Text? {
  :ok(signature) = Keys.sign(key, signed_part(peer, now.ms())) else return none
  "{now.ms()}-{codec.hex(signature)}"
}

// Returns none unless this run of the relay gave `text` to `peer`.
pub fn verify(key: keys.Key, peer: net.Peer, text: Str) -> Ticket? fails keys.CheckError {
  (time, signature) = text.cut('-')
  issued_ms = try time.to_int()
  _ = try keys.verify(key, signed_part(peer, issued_ms), try codec.from_hex(try signature))
  Ticket { peer, issued: Duration.from_ms(issued_ms) }
}
