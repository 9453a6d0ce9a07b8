// Fisher's test ignores the order of the answers. Kruskal and Wallis's takes a table's columns to
// go from the lowest answer to the highest.
pub type Method = fisher | kruskal_wallis
