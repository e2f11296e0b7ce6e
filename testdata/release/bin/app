A file for the tests to list.
