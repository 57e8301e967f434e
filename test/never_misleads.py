#!/usr/bin/env python3
"""Tries every CSS property and every element, and checks that none gets a wrong verdict.

The page may call a run or its size unknown. What it does say has to be what Chromium draws.
"""
from support import elements, grid, styles


def cases(reference):
    return styles.cases(reference) + elements.cases()


if __name__ == "__main__":
    grid.check(cases, least_share=0.8)
