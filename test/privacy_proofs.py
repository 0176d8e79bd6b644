#!/usr/bin/env python3
"""Fails if an export has no privacy proof, since the prover can't tell that one is missing."""
import pathlib
import re

SOURCE = pathlib.Path(__file__).resolve().parent.parent / "src"

# README.md says what covers these instead.
UNPROVED = set(
    """
    account.my_name account.rename account.is_staff account.is_admin account.join account.sign_in
    account.change_password reset.send_link reset.set_password
    people.list people.invite people.withdraw people.set_role people.set_disabled
    opening.open managing.add_adult managing.remind
    """.split()
)

# A proof can't call a query that opens the store itself, so it calls the function that does the rest.
STAND_INS = {
    "applications.unattended": "applications.find_unattended",
    "landlord.inquiry": "landlord.find_inquiry",
}

exports = {
    f"{file.stem}.{name}"
    for file in SOURCE.rglob("*.stet")
    for name in re.findall(r"^export \w+ (\w+)", file.read_text("utf-8"), re.MULTILINE)
}
proofs = "".join((SOURCE / name).read_text("utf-8") for name in ["privacy.stet", "mutation_privacy.stet"])
proved = set(re.findall(r"outcome\(\s*\(\) => (\w+\.\w+)\(", proofs))
proved |= {export for export, stand_in in STAND_INS.items() if f"{stand_in}(" in proofs}

if missing := exports - proved - UNPROVED:
    raise SystemExit(f"These exports have no privacy proof: {', '.join(sorted(missing))}")
if gone := UNPROVED - exports:
    raise SystemExit(f"These are listed as unproved, but aren't exports: {', '.join(sorted(gone))}")
