// Finds whom to call about some lots.
part customers_proof

import ./events { Event }
import ./journal { Journal }
import ./shipments { is_shipment_of }
import ./terms { customer_out_kg, is_sent }
import ./weights { Total, max_lot_kg }
import ./wording { comes_before, lists_customers, out_with, sent_lots }

// `lots` are those that the customer was ever dispatched, and `out` is their out over those.
pub data Customer { name: Str, lots: List<Str>, out: Total }

// Returns each customer who was ever dispatched one of the lots. The largest out comes first, and
// ties go by name. Each customer's lots keep the order that they have here.
pub fn of_lots(journal: Journal, lots: [Str]) -> List<Customer> {
  claim lists_customers(result.map(customer => customer.name), journal.events, lots)
  claim every customer in result {
    customer.lots == sent_lots(journal.events, lots, customer.name)
      and customer.out == out_with(journal.events, lots, customer.name)
  }

  by_name = tally(journal, lots)
  var customers = by_name.values()
  prove every name, customer in by_name { is_tally(customer, journal.events, lots, name) }
  prove every customer in customers { is_tally(customer, journal.events, lots, customer.name) }
  prove every name: Str {
    by_name.has(name) == any lot in lots { is_sent(journal.events, lot, name) }
  }

  prove every name: Str {
    by_name.has(name) == any customer in customers { customer.name == name }
  }

  sort_for_calling(edit customers)
  prove every i in 1..customers.size {
    comes_before(journal.events, lots, customers[i - 1].name, customers[i].name)
  }

  prove every name: Str {
    by_name.has(name) == customers.map(customer => customer.name).has(name)
  }

  customers
}

fn tally(journal: Journal, lots: [Str]) -> Map<Str, Customer> {
  claim every name: Str { is_tally(result.get(name), journal.events, lots, name) }

  var by_name = Map<Str, Customer>()
  for done, lot in lots {
    invariant every name: Str {
      is_tally(by_name.get(name), journal.events, lots[..done], name)
    }

    prove every name: Str {
      is_sent(journal.events, lot, name) == (journal.shipments.get(lot)?.get(name) is not none)
    }

    prove every name: Str {
      if not is_sent(journal.events, lot, name) { customer_out_kg(journal.events, lot, name) == 0 }
    }

    sent = journal.shipments.get(lot) else continue
    for name, shipment in sent {
      invariant every other: Str {
        end = if _rest.has(other) { done } else { done + 1 }
        is_tally(by_name.get(other), journal.events, lots[..end], other)
      }

      prove is_shipment_of(shipment, journal.events, lot, name)
      prove 0 <= shipment.out() <= max_lot_kg
      prove is_tally(by_name.get(name), journal.events, lots[..done], name)
      edit customer = by_name.get_or_insert(name, Customer { name, lots: [], out: 0 })
      customer.lots.push(lot)
      customer.out += shipment.out()
    }
  }

  by_name
}

fn sort_for_calling(edit customers: List<Customer>) {
  proved require customers.all_distinct(customer => customer.name)
  proved require every customer in customers { customer.out >= 0 }
  claim every customer in customers { (old customers).has(customer) }
  claim every customer in old customers { customers.has(customer) }
  claim every i in 1..customers.size {
    (a, b) = (customers[i - 1], customers[i])
    a.out > b.out or (a.out == b.out and a.name.bytes.less(b.name.bytes))
  }

  customers.sort_by(customer => (-customer.out, customer.name))
}
