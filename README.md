# Relief Kitchen Family Cards

An HTTP service that keeps household meal cards right as displaced families split, reunite and register twice.
