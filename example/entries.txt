# Sunday series at the park pond
142 Kestrel
242 Marigold
357 Tern
8   Puffin
61  Dabchick
93  Halcyon
