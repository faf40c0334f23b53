# Lab files that follow steel

An HTTP service that carries test evidence along as steel is cut, stretched and rewound. SPEC.md
describes it, and NOTES.md lists its rules.
