// Billing and support each keep records for a few of 100,000 customers, without talking to each
// other. Afterward, their records line up.
import bytes
import samplemap { Count, SampleMap }

const customers = 100_000

// Every service uses the same seed.
const seed = 2027

// Each of billing's two servers sees a part of every customer's payments.
fn payments(server: Int) -> SampleMap<Int, Int> {
  var dollars = SampleMap<Int, Int>.new(2000, seed)
  for customer in 0..customers {
    dollars.update(customer, 0, (edit total) => { total += (customer + server) % 50 })
  }

  dollars
}

// One customer in five writes to support, which has less room.
fn tickets() -> SampleMap<Int, List<Text>> {
  var topics = SampleMap<Int, List<Text>>.new(300, seed)
  for topic in ["login", "refund"] {
    for customer in 0..customers by 5 {
      topics.update(customer, [], (edit list) => list.push(topic))
    }
  }

  topics
}

fn rounded(count: Count) -> Text {
  "{count.value.to_fixed(0)} ({count.low.to_fixed(0)} to {count.high.to_fixed(0)})"
}

fn main() {
  billing = payments(0).merge(payments(1), (a, b) => a + b)

  // Support sends its map as bytes.
  message = bytes.encode(tickets())
  support = bytes.try_decode<SampleMap<Int, List<Text>>>(message) else panic("it was just written")

  both = billing.join(support)
  quiet = billing.subtract(support)
  Console.print("Customers: {rounded(billing.estimate_size())}, really 100000")
  Console.print("With tickets: {rounded(both.estimate_size())}, really 20000")
  Console.print("Without: {rounded(quiet.estimate_size())}, really 80000")

  paid = both.estimate_sum((_, record) => record.0)
  Console.print("Paid by those with tickets: ${paid.value.to_fixed(0)}, really $920000")

  // What's known of a kept customer is exact.
  kept = both.entries.key_at(0)
  (dollars, topics) = both.entries[kept]
  Console.print("Customer {kept} paid ${dollars}, and asked about {topics.join(" and ")}")

  for customer in [kept, quiet.entries.key_at(0), 1] {
    Console.print(match support.get(customer) {
      :kept(list) => "Customer {customer} has {list.size} tickets"
      :absent => "Customer {customer} has no tickets"
      :outside => "Customer {customer} is outside the sample"
    })
  }
}
