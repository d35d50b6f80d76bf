Copyright (c) 2015-present Acme Ltd
