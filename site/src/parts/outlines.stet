// A drawing for each kind of thing, as SVG paths in a box 120 wide and 90 high.
import ../rules/item { Kind }

// The silhouette, which is painted in the owners' colors.
pub table body(kind: Kind) -> Literal {
  :sofa         => "M20 44V32q0-10 10-10h60q10 0 10 10v12q12-2 12 8v18q0 6-6 6H14q-6 0-6-6V52q0-10 12-8z"
  :chair        => "M40 44V24q0-14 14-14h12q14 0 14 14v20q12-2 12 8v16q0 6-6 6H34q-6 0-6-6V52q0-10 12-8z"
  :dining_table => "M12 32h96q2 0 2 2v6q0 2-2 2h-8v11l2 31h-7l-4-31H29l-4 31h-7l2-31V42h-8q-2 0-2-2v-6q0-2 2-2z"
  :shelves      => "M32 6h56q2 0 2 2v72H30V8q0-2 2-2z"
  :lamp         => "M46 5h28l11 31H35zM44 84q2-8 16-8t16 8z"
  :rug          => "M18 30h84v50H18z"
  :television   => "M17 16h86q4 0 4 4v49q0 4-4 4H17q-4 0-4-4V20q0-4 4-4z"
  :speaker      => "M43 12h34q6 0 6 6v60q0 6-6 6H43q-6 0-6-6V18q0-6 6-6z"
  :fridge       => "M46 4h28q9 0 9 9v65q0 3-3 3H40q-3 0-3-3V13q0-9 9-9z"
  :washer       => "M33 14h54q4 0 4 4v60q0 3-3 3H32q-3 0-3-3V18q0-4 4-4z"
  :coffee       => "M34 18h50q8 0 8 8v54q0 4-4 4H32q-4 0-4-4v-5h42V42H28V24q0-6 6-6z"
  :cookware     => "M26 46q6-13 34-13t34 13v26q0 12-12 12H38q-12 0-12-12z"
  :vacuum       => "M56 78V66q0-20 24-20t26 24v8zM12 84v-4q0-3 3-3h20q3 0 3 3v4z"
  :plant        => "M40 56h40v8h-3l-4 20H47l-4-20h-3zM60 40Q44 22 60 4q16 18 0 36zM54 46Q32 48 28 24q22-2 26 22zM66 46q4-24 26-22-4 24-26 22z"
  :other        => "M24 30h72v12h-4v42H28V42h-4z"
}

// The lines that are drawn over it. A line of almost no length is a dot.
pub table details(kind: Kind) -> Literal {
  :sofa         => "M20 44q4 2 4 8v13h72V52q0-6 4-8M24 54h72M36 37h.1M52 37h.1M68 37h.1M84 37h.1M19 76l-2 8M101 76l2 8"
  :chair        => "M40 44q3 2 3 8v11h34V52q0-6 3-8M43 53h34M53 27h.1M67 27h.1M60 37h.1M38 74l-3 10M82 74l3 10"
  :dining_table => "M20 42h80M55 47.5h10M30 22h24q-2 10-9 10h-6q-7 0-9-10zM78 32V20l3-4V9h4v7l3 4v12"
  :shelves      => "M30 31h60M30 56h60M38 31V15M44 31V18M50 31V15M56 17l6 14M68 56V44h14v12M38 56V42M44 56V40M60 56v24M55 68h.1M65 68h.1M34 80v4M86 80v4"
  :lamp         => "M60 36v40M73 36v11M73 49h.1M39 26h42"
  :rug          => "M60 40l22 15-22 15-22-15zM60 50l7 5-7 5-7-5zM27 30v50M93 30v50M11 35h7M11 45h7M11 55h7M11 65h7M11 75h7M102 35h7M102 45h7M102 55h7M102 65h7M102 75h7"
  :television   => "M19 22h82v42H19zM27 38l9-9M29 45l16-16M60 68.5h.1M34 73l-6 11M86 73l6 11"
  :speaker      => "M45 60a15 15 0 1 0 30 0a15 15 0 1 0-30 0M55 60a5 5 0 1 0 10 0a5 5 0 1 0-10 0M53 29a7 7 0 1 0 14 0a7 7 0 1 0-14 0"
  :fridge       => "M37 32h46M44 17v8M44 39v14M65 42h10v12H65zM70 17h.1M43 81v3M77 81v3"
  :washer       => "M29 29h62M36 21.5h12M74 21.5h.1M83 21.5h.1M41 55a19 19 0 1 0 38 0a19 19 0 1 0-38 0M47 55a13 13 0 1 0 26 0a13 13 0 1 0-26 0M48 57q6-5 12 0t12 0M36 81v3M84 81v3"
  :coffee       => "M37 30h.1M45 30h.1M53 30h.1M74 30a5 5 0 1 0 10 0a5 5 0 1 0-10 0M42 42v7h16v-7M42 47H26M50 49v4M42 61h16v7q0 7-8 7t-8-7zM58 63q8 0 4 7h-4M70 75h22"
  :cookware     => "M22 46h76M54 33v-5h12v5M26 54h-9v7h9M94 54h9v7h-9M42 22q-4-5 0-9t0-8M78 22q-4-5 0-9t0-8"
  :vacuum       => "M25 77l12-56q3-12 14-10t8 18q-3 14 5 22M80 74a9 9 0 1 0 18 0a9 9 0 1 0-18 0M89 74h.1M64 78v6M70 57h14"
  :plant        => "M43 64h34M60 56V18M58 56Q52 42 38 33M62 56q6-14 20-23"
  :other        => "M28 42h64M51 53h18M36 76h14M36 70h8"
}
