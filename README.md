# flushfs

A write-back file system that keeps a running price for saving all unsaved changes, and never lets
it exceed the energy left in its backup capacitor.
