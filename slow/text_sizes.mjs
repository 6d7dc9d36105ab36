#!/usr/bin/env node
// The gate doesn't run this, since it takes some minutes. After a change to the layout, run:
//
//     stet build && SITE=site/tmp/site slow/text_sizes.mjs
import { checkEveryScreen } from "../test/every_screen.mjs";

// These have the narrowest display, the longest question, the most signs and the most answers.
await checkEveryScreen([1, 2, 9, 12, 14, 9724]);
