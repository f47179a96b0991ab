const readme: [u8] = embed "../README.md"

// Expects README.md to show the whole program, as a user would import it, and then its output.
pub fn expect_in_readme(program: [u8], output: [u8]) {
  as_added = program.utf8_lossy().replace("import remainders", "import scope/remainders")
  expect readme.contains("```stet\n{as_added}```\nIt prints:\n```\n{output.utf8_lossy()}```\n")
}
