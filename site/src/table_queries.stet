// What a table that the server pages asks for, from the parameters in its screen's address.
import extra/data_table { Query }

// A screen calls this once for the server and once for its table, since the arguments of an awaited
// query can use only the screen's parameters, and not its live values.
pub fn table_query(words: Str, filter: Str, sort: Str, page: Int, page_size: Int) -> Query {
  Query { search: words, filter, sort, page, page_size }
}
