"""Calls farm.stet.in from Python. test/exported.sh builds it, and runs this."""

import unittest

import stet_farm
from stet_farm import Farm


class PassesOnFailures(unittest.TestCase):
    def test_no_bytes_are_damaged(self):
        with self.assertRaisesRegex(stet_farm.Failed, "the save is damaged"):
            Farm.load(b"")

    def test_a_tick_that_has_passed_is_refused(self):
        with self.assertRaisesRegex(stet_farm.Failed, "has already passed"):
            Farm().schedule_script(-1, 1)

    def test_a_script_is_only_saved_if_it_will_load(self):
        farm = Farm()
        farm.schedule_script(5, 100)
        self.assertEqual(Farm.load(farm.save()).size(), 1)
        farm.schedule_script(9, 101)
        with self.assertRaisesRegex(stet_farm.Failed, "couldn't be read back"):
            farm.save()
        self.assertEqual(farm.size(), 2)

    def test_a_nest_can_be_too_deep_to_save(self):
        farm = Farm()
        farm.schedule_nest(5, 300)
        with self.assertRaises(stet_farm.TooDeep) as caught:
            farm.save()
        self.assertIsInstance(caught.exception, stet_farm.Failed)


unittest.main()
