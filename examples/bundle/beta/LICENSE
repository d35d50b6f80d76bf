Copyright (c) 2016, 2018, 2020 Acme Ltd

Use freely, with no warranty.
