const public_v4: addr.Addr = :v4(0x0808_0808)
const loopback: addr.Addr = :v4(0x7f00_0001)

test "one public network can't take all the seats" {
  expect quotas_allow(List.filled(127, public_v4), public_v4)
  expect not quotas_allow(List.filled(128, public_v4), public_v4)
  expect quotas_allow(List.filled(128, public_v4), :v4(0x0808_0809))

  site: List<addr.Addr> = List.filled_by(128, i => :v6(0x2a00_1450_0001_0000 + u64(i), 1))
  expect not quotas_allow(site, :v6(0x2a00_1450_0001_ffff, 7))
  expect quotas_allow(site, :v6(0x2a00_1450_0002_0000, 1))
}

test "a local network can take all the seats, but no more" {
  expect quotas_allow(List.filled(1999, loopback), loopback)
  expect not quotas_allow(List.filled(2000, loopback), loopback)
}
