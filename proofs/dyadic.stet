// Why dropping zeros keeps a value, and why the leading bits settle an order.

part of dyadic
