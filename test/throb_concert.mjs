#!/usr/bin/env node
import { checkThrobs } from "./support/throb_checks.mjs";
import { concertPitch } from "./support/player.mjs";

await checkThrobs(concertPitch);
