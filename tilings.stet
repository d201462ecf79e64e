// Grows nonrepeating tilings from rules that cut each tile into smaller ones.

pub module
