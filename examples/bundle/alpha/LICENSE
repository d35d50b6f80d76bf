Copyright (c) 2015-2017 Acme Ltd

Use freely, with no warranty.
