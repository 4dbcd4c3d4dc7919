group,prefix,start,end
United Kingdom Fixed,441,2026-01-01,2028-01-01
United Kingdom Fixed,442,2026-01-01,2028-01-01
United Kingdom Mobile,447,2026-01-01,2027-02-01
United Kingdom O2,447802,2027-01-15,2028-01-01
United Kingdom O2,447803,2027-01-15,2028-01-01
United Kingdom O2 Feb on,447802,2027-02-01,2028-01-01
United Kingdom O2 Feb on,447803,2027-02-01,2028-01-01
France Fixed,331,2026-01-01,2028-01-01
France Fixed,332,2026-01-01,2028-01-01
France Mobile Orange,33607,2026-01-01,2028-01-01
France Mobile Orange,33608,2026-07-01,2028-01-01
Germany Mobile,4915,2026-01-01,2028-01-01
Germany Mobile,4916,2026-01-01,2028-01-01
Germany Mobile,4917,2026-01-01,2028-01-01
Perú Lima,511,2026-01-01,2028-01-01
