// Finds whom to call about some lots.
import ./journal { Journal }
import ./weights { Total }
import ./wording { lists_customers, out_with, sent_lots }

// `lots` are those that the customer was ever dispatched, and `out` is their out over those.
pub data Customer { name: Str, lots: List<Str>, out: Total }

// Returns each customer who was ever dispatched one of the lots. The largest out comes first, and
// ties go by name. Each customer's lots keep the order that they have here.
pub fn of_lots(journal: Journal, lots: [Str]) -> List<Customer> {
  claim lists_customers(result.map(customer => customer.name), journal.events, lots)
  claim every customer in result {
    customer.lots == sent_lots(journal.events, lots, customer.name)
      and customer.out == out_with(journal.events, lots, customer.name)
  }

  var by_name = Map<Str, Customer>()
  for lot in lots {
    shipments = journal.shipments.get(lot) else continue
    for name, shipment in shipments {
      edit customer = by_name.get_or_insert(name, Customer { name, lots: [], out: 0 })
      customer.lots.push(lot)
      customer.out += shipment.out()
    }
  }

  var customers = by_name.values()
  customers.sort_by(customer => (-customer.out, customer.name))
  customers
}
