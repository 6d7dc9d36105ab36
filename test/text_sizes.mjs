#!/usr/bin/env node
// This round has the longest title and the most pieces. slow/text_sizes.mjs tries others.
import { checkEveryScreen } from "./every_screen.mjs";

await checkEveryScreen([9999]);
