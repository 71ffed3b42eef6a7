# The generator of large heaps that the scripts here share. They read it in with `.`.

# write_heap N FIELDS [NAME=NUMBER]...
#
# Writes in.json, with the objects 1 to N and a variable `p` that points to the first. FIELDS is awk
# code for object i in that step, which calls link(NAME, ID) or number(NAME, VALUE) for each field. A
# link to an id that no object has is null. The settings are:
#   steps    how many snapshots there are, if not one
#   owner    1 for an object 0 of the type Owner, which stands between `p` and the first
#   listed   how many of the objects the array variable `all` points to, if there's to be one
write_heap() {
  heap_size=$1
  heap_fields=$2
  shift 2
  awk -v n="$heap_size" "function fields() { $heap_fields }"'
    function pointer(to) { return to >= 1 - owner && to <= n ? "{\"ref\":" to "}" : "null" }
    function field(name, value) { printf "%s\"%s\":%s", (written++ ? "," : ""), name, value }
    function link(name, to) { field(name, pointer(to)) }
    function number(name, value) { field(name, value + 0) }

    function snapshot() {
      printf "{\"variables\":{\"p\":%s", pointer(1 - owner)
      if (listed != "") {
        printf ",\"all\":["
        for (i = 1; i <= listed; i++) printf "%s%s", (i > 1 ? "," : ""), pointer(i)
        printf "]"
      }
      printf "},\"objects\":["
      if (owner) printf "{\"id\":0,\"type\":\"Owner\",\"fields\":{\"first\":{\"ref\":1}}},"
      for (i = 1; i <= n; i++) {
        printf "%s{\"id\":%d,\"fields\":{", (i > 1 ? "," : ""), i
        written = 0
        fields()
        print "}}"
      }
      printf "]}"
    }

    # The settings are only assigned once awk has passed BEGIN.
    END {
      printf "{\"snapshots\":["
      for (step = 0; step < steps; step++) {
        if (step) printf ","
        snapshot()
      }
      print "]}"
    }' steps=1 "$@" /dev/null > in.json
}
