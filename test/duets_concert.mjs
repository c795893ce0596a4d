#!/usr/bin/env node
import { checkDuets } from "./support/duets_checks.mjs";
import { concertPitch } from "./support/player.mjs";

await checkDuets(concertPitch);
