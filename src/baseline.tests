test file_name {
  "a.md"        => "a.md"
  "./a.md"      => "a.md"
  "././d/a.md"  => "d/a.md"
  ".//./a.md"   => "a.md"
  "../a.md"     => "../a.md"
  "/d/./a.md"   => "/d/./a.md"
  "./.a.md"     => ".a.md"
  "./ ./a b.md" => " ./a b.md"
}
