// The orders that have been collected or canceled, for checking against the day's phone payments.
import locale
import extra/data_table { DataTable }
import ../../share/wording { shillings }
import ../../src/takings
import ./layout { BackLink, Shell }
import ./order_parts { StatusBadge }

view PastOrdersScreen() at "/counter/past" in Shell {
  live orders = await Server.takings.past_orders()
  live columns = [
    data_table.column("customer", "Customer"),
    data_table.column("code", "Code"),
    data_table.column("status", "Ending", filter: true),
    data_table.column("closed_at", "When"),
    data_table.column("total", "Paid"),
  ]
  live table =
    data_table.table(@orders, order => copy order.id, @columns, default_sort: "-closed_at")

  <title>"Past orders"</title>
  <BackLink href="/counter">"Counter"</BackLink>
  <hgroup><h1>"Past orders"</h1><p>"The latest 500 that were collected or canceled."</p></hgroup>
  <DataTable
    table={@table}
    label="Past orders"
    empty="No order has been collected or canceled yet."
  >
    view cell(order, field) {
      match field {
        "customer" => <a class="row-link" href="/counter/{order.id}">{order.customer}</a>
        "status" => <StatusBadge status={order.status}/>
        "closed_at" => "{locale.date_time(order.closed_at)}"
        "total" => <span class="paid">
          if order.status is :collected { {shillings(order.total)} } else { "–" }
        </span>
        else => "{@table.cell_text(order, field)}"
      }
    }
  </DataTable>
}
