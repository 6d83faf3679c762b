// A write-back file system whose unsaved changes always fit in its backup capacitor.

pub module
