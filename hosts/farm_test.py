"""Calls farm.stet from Python. test/exported.sh builds it, and runs this."""

import unittest

import stet_farm
from stet_farm import Farm


class PassesOnFailures(unittest.TestCase):
    def test_no_bytes_are_damaged(self):
        with self.assertRaisesRegex(stet_farm.Failed, "the save is damaged"):
            Farm.load(b"")


unittest.main()
