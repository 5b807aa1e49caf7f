{"title":"Harborside Family Trust, 2026","book":{"contents":{"records":{"households":{"entries":{"H-001":{"area":"Gull Island"},"H-002":{"area":"Gull Island"},"H-003":{"area":"Gull Island"},"H-004":{"area":"Saltmarsh"},"H-005":{"area":"Saltmarsh"},"H-006":{"area":"Saltmarsh"},"H-007":{"area":"Saltmarsh"},"H-008":{"area":"Saltmarsh"},"H-009":{"area":"Saltmarsh"},"H-010":{"area":"Saltmarsh"},"H-011":{"area":"Saltmarsh"},"H-012":{"area":"Saltmarsh"},"H-013":{"area":"Saltmarsh"},"H-014":{"area":"Saltmarsh"},"H-015":{"area":"Saltmarsh"},"H-016":{"area":"Saltmarsh"},"H-017":{"area":"Saltmarsh"},"H-018":{"area":"Saltmarsh"},"H-019":{"area":"Saltmarsh"},"H-020":{"area":"Saltmarsh"},"H-021":{"area":"Saltmarsh"},"H-022":{"area":"Saltmarsh"},"H-023":{"area":"Saltmarsh"},"H-024":{"area":"Saltmarsh"},"H-025":{"area":"Saltmarsh"},"H-026":{"area":"Saltmarsh"},"H-027":{"area":"Saltmarsh"},"H-028":{"area":"Saltmarsh"},"H-029":{"area":"Saltmarsh"},"H-030":{"area":"Saltmarsh"},"H-031":{"area":"Saltmarsh"},"H-032":{"area":"Saltmarsh"},"H-033":{"area":"Saltmarsh"},"H-034":{"area":"Saltmarsh"},"H-035":{"area":"Saltmarsh"},"H-036":{"area":"Saltmarsh"},"H-037":{"area":"Saltmarsh"},"H-038":{"area":"Saltmarsh"},"H-039":{"area":"Saltmarsh"},"H-040":{"area":"Saltmarsh"},"H-041":{"area":"Saltmarsh"},"H-042":{"area":"Saltmarsh"},"H-043":{"area":"Saltmarsh"},"H-044":{"area":"Saltmarsh"},"H-045":{"area":"Saltmarsh"},"H-046":{"area":"Saltmarsh"},"H-047":{"area":"Saltmarsh"},"H-048":{"area":"Saltmarsh"},"H-049":{"area":"Saltmarsh"},"H-050":{"area":"Saltmarsh"},"H-051":{"area":"Saltmarsh"},"H-052":{"area":"Saltmarsh"},"H-053":{"area":"Saltmarsh"},"H-054":{"area":"Saltmarsh"},"H-055":{"area":"Saltmarsh"},"H-056":{"area":"Saltmarsh"},"H-057":{"area":"Saltmarsh"},"H-058":{"area":"Saltmarsh"},"H-059":{"area":"Saltmarsh"},"H-060":{"area":"Saltmarsh"},"H-061":{"area":"Old Town"},"H-062":{"area":"Old Town"},"H-063":{"area":"Old Town"},"H-064":{"area":"Old Town"},"H-065":{"area":"Old Town"},"H-066":{"area":"Old Town"},"H-067":{"area":"Old Town"},"H-068":{"area":"Old Town"},"H-069":{"area":"Old Town"},"H-070":{"area":"Old Town"},"H-071":{"area":"Old Town"},"H-072":{"area":"Old Town"},"H-073":{"area":"Old Town"},"H-074":{"area":"Old Town"},"H-075":{"area":"Old Town"},"H-076":{"area":"Old Town"},"H-077":{"area":"Old Town"},"H-078":{"area":"Old Town"},"H-079":{"area":"Old Town"},"H-080":{"area":"Old Town"},"H-081":{"area":"Old Town"},"H-082":{"area":"Old Town"},"H-083":{"area":"Old Town"},"H-084":{"area":"Old Town"},"H-085":{"area":"Old Town"},"H-086":{"area":"Old Town"},"H-087":{"area":"Old Town"},"H-088":{"area":"Old Town"},"H-089":{"area":"Old Town"},"H-090":{"area":"Old Town"},"H-091":{"area":"Old Town"},"H-092":{"area":"Old Town"},"H-093":{"area":"Old Town"},"H-094":{"area":"Old Town"},"H-095":{"area":"Old Town"},"H-096":{"area":"Old Town"},"H-097":{"area":"Old Town"},"H-098":{"area":"Old Town"},"H-099":{"area":"Old Town"},"H-100":{"area":"Old Town"},"H-101":{"area":"Old Town"},"H-102":{"area":"Old Town"},"H-103":{"area":"Old Town"},"H-104":{"area":"Old Town"},"H-105":{"area":"Old Town"},"H-106":{"area":"Old Town"},"H-107":{"area":"Old Town"},"H-108":{"area":"Old Town"},"H-109":{"area":"Old Town"},"H-110":{"area":"Old Town"},"H-111":{"area":"Old Town"},"H-112":{"area":"Old Town"},"H-113":{"area":"Old Town"},"H-114":{"area":"Old Town"},"H-115":{"area":"Old Town"},"H-116":{"area":"Old Town"},"H-117":{"area":"Old Town"},"H-118":{"area":"Old Town"},"H-119":{"area":"Old Town"},"H-120":{"area":"Old Town"},"H-121":{"area":"Old Town"},"H-122":{"area":"Old Town"},"H-123":{"area":"Old Town"},"H-124":{"area":"Old Town"},"H-125":{"area":"Old Town"},"H-126":{"area":"Old Town"},"H-127":{"area":"Old Town"},"H-128":{"area":"Old Town"},"H-129":{"area":"Old Town"},"H-130":{"area":"Old Town"},"H-131":{"area":"Old Town"},"H-132":{"area":"Old Town"},"H-133":{"area":"Old Town"},"H-134":{"area":"Old Town"},"H-135":{"area":"Old Town"},"H-136":{"area":"Old Town"},"H-137":{"area":"Old Town"},"H-138":{"area":"Old Town"},"H-139":{"area":"Old Town"},"H-140":{"area":"Old Town"},"H-141":{"area":"Old Town"},"H-142":{"area":"Old Town"},"H-143":{"area":"Old Town"},"H-144":{"area":"Old Town"},"H-145":{"area":"Old Town"},"H-146":{"area":"Old Town"},"H-147":{"area":"Old Town"},"H-148":{"area":"Old Town"},"H-149":{"area":"Old Town"},"H-150":{"area":"Old Town"},"H-151":{"area":"Old Town"},"H-152":{"area":"Old Town"},"H-153":{"area":"Old Town"},"H-154":{"area":"Old Town"},"H-155":{"area":"Old Town"},"H-156":{"area":"Old Town"},"H-157":{"area":"Old Town"},"H-158":{"area":"Old Town"},"H-159":{"area":"Old Town"},"H-160":{"area":"Old Town"},"H-161":{"area":"Old Town"},"H-162":{"area":"Old Town"},"H-163":{"area":"Old Town"},"H-164":{"area":"Old Town"},"H-165":{"area":"Old Town"},"H-166":{"area":"Old Town"},"H-167":{"area":"Old Town"},"H-168":{"area":"Old Town"},"H-169":{"area":"Old Town"},"H-170":{"area":"Old Town"},"H-171":{"area":"Old Town"},"H-172":{"area":"Old Town"},"H-173":{"area":"Old Town"},"H-174":{"area":"Old Town"},"H-175":{"area":"Old Town"},"H-176":{"area":"Old Town"},"H-177":{"area":"Old Town"},"H-178":{"area":"Old Town"},"H-179":{"area":"Old Town"},"H-180":{"area":"Old Town"},"H-181":{"area":"Old Town"},"H-182":{"area":"Old Town"},"H-183":{"area":"Old Town"},"H-184":{"area":"Old Town"},"H-185":{"area":"Old Town"},"H-186":{"area":"Old Town"},"H-187":{"area":"Old Town"},"H-188":{"area":"Old Town"},"H-189":{"area":"Old Town"},"H-190":{"area":"Old Town"},"H-191":{"area":"Old Town"},"H-192":{"area":"Old Town"},"H-193":{"area":"Old Town"},"H-194":{"area":"Old Town"},"H-195":{"area":"Old Town"},"H-196":{"area":"Old Town"},"H-197":{"area":"Old Town"},"H-198":{"area":"Old Town"},"H-199":{"area":"Old Town"},"H-200":{"area":"Old Town"},"H-201":{"area":"Old Town"},"H-202":{"area":"Old Town"},"H-203":{"area":"Old Town"},"H-204":{"area":"Old Town"},"H-205":{"area":"Old Town"},"H-206":{"area":"Old Town"},"H-207":{"area":"Old Town"},"H-208":{"area":"Old Town"},"H-209":{"area":"Old Town"},"H-210":{"area":"Old Town"},"H-211":{"area":"Old Town"},"H-212":{"area":"Old Town"},"H-213":{"area":"Old Town"},"H-214":{"area":"Old Town"},"H-215":{"area":"Old Town"},"H-216":{"area":"Old Town"},"H-217":{"area":"Old Town"},"H-218":{"area":"Old Town"},"H-219":{"area":"Old Town"},"H-220":{"area":"Old Town"},"H-221":{"area":"Old Town"},"H-222":{"area":"Old Town"},"H-223":{"area":"Old Town"},"H-224":{"area":"Old Town"},"H-225":{"area":"Old Town"},"H-226":{"area":"Old Town"},"H-227":{"area":"Old Town"},"H-228":{"area":"Old Town"},"H-229":{"area":"Old Town"},"H-230":{"area":"Old Town"},"H-231":{"area":"The Docks"},"H-232":{"area":"The Docks"},"H-233":{"area":"The Docks"},"H-234":{"area":"The Docks"},"H-235":{"area":"The Docks"},"H-236":{"area":"The Docks"},"H-237":{"area":"The Docks"},"H-238":{"area":"The Docks"},"H-239":{"area":"The Docks"},"H-240":{"area":"The Docks"},"H-241":{"area":"The Docks"},"H-242":{"area":"The Docks"},"H-243":{"area":"The Docks"},"H-244":{"area":"The Docks"},"H-245":{"area":"The Docks"},"H-246":{"area":"The Docks"},"H-247":{"area":"The Docks"},"H-248":{"area":"The Docks"},"H-249":{"area":"The Docks"},"H-250":{"area":"The Docks"},"H-251":{"area":"The Docks"},"H-252":{"area":"The Docks"},"H-253":{"area":"The Docks"},"H-254":{"area":"The Docks"},"H-255":{"area":"The Docks"},"H-256":{"area":"The Docks"},"H-257":{"area":"The Docks"},"H-258":{"area":"The Docks"},"H-259":{"area":"The Docks"},"H-260":{"area":"The Docks"},"H-261":{"area":"The Docks"},"H-262":{"area":"The Docks"},"H-263":{"area":"The Docks"},"H-264":{"area":"The Docks"},"H-265":{"area":"The Docks"},"H-266":{"area":"The Docks"},"H-267":{"area":"The Docks"},"H-268":{"area":"The Docks"},"H-269":{"area":"The Docks"},"H-270":{"area":"The Docks"},"H-271":{"area":"The Docks"},"H-272":{"area":"The Docks"},"H-273":{"area":"The Docks"},"H-274":{"area":"The Docks"},"H-275":{"area":"The Docks"},"H-276":{"area":"The Docks"},"H-277":{"area":"The Docks"},"H-278":{"area":"The Docks"},"H-279":{"area":"The Docks"},"H-280":{"area":"The Docks"},"H-281":{"area":"The Docks"},"H-282":{"area":"The Docks"},"H-283":{"area":"The Docks"},"H-284":{"area":"The Docks"},"H-285":{"area":"The Docks"},"H-286":{"area":"The Docks"},"H-287":{"area":"The Docks"},"H-288":{"area":"The Docks"},"H-289":{"area":"The Docks"},"H-290":{"area":"The Docks"},"H-291":{"area":"The Docks"},"H-292":{"area":"The Docks"},"H-293":{"area":"The Docks"},"H-294":{"area":"The Docks"},"H-295":{"area":"The Docks"},"H-296":{"area":"The Docks"},"H-297":{"area":"The Docks"},"H-298":{"area":"The Docks"},"H-299":{"area":"The Docks"},"H-300":{"area":"The Docks"},"H-301":{"area":"The Docks"},"H-302":{"area":"The Docks"},"H-303":{"area":"The Docks"},"H-304":{"area":"The Docks"},"H-305":{"area":"The Docks"},"H-306":{"area":"The Docks"},"H-307":{"area":"The Docks"},"H-308":{"area":"The Docks"},"H-309":{"area":"The Docks"},"H-310":{"area":"The Docks"},"H-311":{"area":"The Docks"},"H-312":{"area":"The Docks"},"H-313":{"area":"The Docks"},"H-314":{"area":"The Docks"},"H-315":{"area":"The Docks"},"H-316":{"area":"The Docks"},"H-317":{"area":"The Docks"},"H-318":{"area":"The Docks"},"H-319":{"area":"The Docks"},"H-320":{"area":"The Docks"},"H-321":{"area":"The Docks"},"H-322":{"area":"The Docks"},"H-323":{"area":"The Docks"},"H-324":{"area":"The Docks"},"H-325":{"area":"The Docks"},"H-326":{"area":"The Docks"},"H-327":{"area":"The Docks"},"H-328":{"area":"The Docks"},"H-329":{"area":"The Docks"},"H-330":{"area":"The Docks"},"H-331":{"area":"The Docks"},"H-332":{"area":"The Docks"},"H-333":{"area":"The Docks"},"H-334":{"area":"The Docks"},"H-335":{"area":"The Docks"},"H-336":{"area":"The Docks"},"H-337":{"area":"The Docks"},"H-338":{"area":"The Docks"},"H-339":{"area":"The Docks"},"H-340":{"area":"The Docks"},"H-341":{"area":"The Docks"},"H-342":{"area":"The Docks"},"H-343":{"area":"The Docks"},"H-344":{"area":"The Docks"},"H-345":{"area":"The Docks"},"H-346":{"area":"The Docks"},"H-347":{"area":"The Docks"},"H-348":{"area":"The Docks"},"H-349":{"area":"The Docks"},"H-350":{"area":"The Docks"},"H-351":{"area":"The Docks"},"H-352":{"area":"The Docks"},"H-353":{"area":"The Docks"},"H-354":{"area":"The Docks"},"H-355":{"area":"The Docks"},"H-356":{"area":"The Docks"},"H-357":{"area":"The Docks"},"H-358":{"area":"The Docks"},"H-359":{"area":"The Docks"},"H-360":{"area":"The Docks"},"H-361":{"area":"The Docks"},"H-362":{"area":"The Docks"},"H-363":{"area":"The Docks"},"H-364":{"area":"The Docks"},"H-365":{"area":"The Docks"},"H-366":{"area":"The Docks"},"H-367":{"area":"The Docks"},"H-368":{"area":"The Docks"},"H-369":{"area":"The Docks"},"H-370":{"area":"The Docks"},"H-371":{"area":"The Docks"},"H-372":{"area":"The Docks"},"H-373":{"area":"The Docks"},"H-374":{"area":"The Docks"},"H-375":{"area":"The Docks"},"H-376":{"area":"The Docks"},"H-377":{"area":"The Docks"},"H-378":{"area":"The Docks"},"H-379":{"area":"The Docks"},"H-380":{"area":"The Docks"},"H-381":{"area":"Northfield"},"H-382":{"area":"Northfield"},"H-383":{"area":"Northfield"},"H-384":{"area":"Northfield"},"H-385":{"area":"Northfield"},"H-386":{"area":"Northfield"},"H-387":{"area":"Northfield"},"H-388":{"area":"Northfield"},"H-389":{"area":"Northfield"},"H-390":{"area":"Northfield"},"H-391":{"area":"Northfield"},"H-392":{"area":"Northfield"},"H-393":{"area":"Northfield"},"H-394":{"area":"Northfield"},"H-395":{"area":"Northfield"},"H-396":{"area":"Northfield"},"H-397":{"area":"Northfield"},"H-398":{"area":"Northfield"},"H-399":{"area":"Northfield"},"H-400":{"area":"Northfield"},"H-401":{"area":"Northfield"},"H-402":{"area":"Northfield"},"H-403":{"area":"Northfield"},"H-404":{"area":"Northfield"},"H-405":{"area":"Northfield"},"H-406":{"area":"Northfield"},"H-407":{"area":"Northfield"},"H-408":{"area":"Northfield"},"H-409":{"area":"Northfield"},"H-410":{"area":"Northfield"},"H-411":{"area":"Northfield"},"H-412":{"area":"Northfield"},"H-413":{"area":"Northfield"},"H-414":{"area":"Northfield"},"H-415":{"area":"Northfield"},"H-416":{"area":"Northfield"},"H-417":{"area":"Old Town"},"H-418":{"area":"Northfield"},"H-419":{"area":"Northfield"},"H-420":{"area":"Northfield"},"H-421":{"area":"Northfield"},"H-422":{"area":"Northfield"},"H-423":{"area":"Northfield"},"H-424":{"area":"Northfield"},"H-425":{"area":"Northfield"},"H-426":{"area":"Northfield"},"H-427":{"area":"Northfield"},"H-428":{"area":"Northfield"},"H-429":{"area":"Northfield"},"H-430":{"area":"Northfield"},"H-431":{"area":"Northfield"},"H-432":{"area":"Northfield"},"H-433":{"area":"Northfield"},"H-434":{"area":"Northfield"},"H-435":{"area":"Northfield"},"H-436":{"area":"Northfield"},"H-437":{"area":"Northfield"},"H-438":{"area":"Northfield"},"H-439":{"area":"Northfield"},"H-440":{"area":"Northfield"},"H-441":{"area":"Northfield"},"H-442":{"area":"Northfield"},"H-443":{"area":"Northfield"},"H-444":{"area":"Northfield"},"H-445":{"area":"Northfield"},"H-446":{"area":"Northfield"},"H-447":{"area":"Northfield"},"H-448":{"area":"Northfield"},"H-449":{"area":"Northfield"},"H-450":{"area":"Northfield"},"H-451":{"area":"Northfield"},"H-452":{"area":"Northfield"},"H-453":{"area":"Northfield"},"H-454":{"area":"Northfield"},"H-455":{"area":"Northfield"},"H-456":{"area":"Northfield"},"H-457":{"area":"Northfield"},"H-458":{"area":"Northfield"},"H-459":{"area":"Northfield"},"H-460":{"area":"Northfield"},"H-461":{"area":"Northfield"},"H-462":{"area":"Northfield"},"H-463":{"area":"Northfield"},"H-464":{"area":"Northfield"},"H-465":{"area":"Northfield"},"H-466":{"area":"Northfield"},"H-467":{"area":"Northfield"},"H-468":{"area":"Northfield"},"H-469":{"area":"Northfield"},"H-470":{"area":"Northfield"},"H-471":{"area":"Northfield"},"H-472":{"area":"Northfield"},"H-473":{"area":"Northfield"},"H-474":{"area":"Northfield"},"H-475":{"area":"Northfield"},"H-476":{"area":"Northfield"},"H-477":{"area":"Northfield"},"H-478":{"area":"Northfield"},"H-479":{"area":"Northfield"},"H-480":{"area":"Northfield"},"H-481":{"area":"Northfield"},"H-482":{"area":"Northfield"},"H-483":{"area":"Northfield"},"H-484":{"area":"Northfield"},"H-485":{"area":"Northfield"},"H-486":{"area":"Northfield"},"H-487":{"area":"Northfield"},"H-488":{"area":"Northfield"},"H-489":{"area":"Northfield"},"H-490":{"area":"Northfield"},"H-491":{"area":"Northfield"},"H-492":{"area":"Northfield"},"H-493":{"area":"Northfield"},"H-494":{"area":"Northfield"},"H-495":{"area":"Northfield"},"H-496":{"area":"Northfield"},"H-497":{"area":"Northfield"},"H-498":{"area":"Northfield"},"H-499":{"area":"Northfield"},"H-500":{"area":"Northfield"},"H-501":{"area":"Northfield"}},"merged":{},"removed":[]},"participants":{"entries":{"P-001":{"household":"H-001","age":"adult"},"P-002":{"household":"H-001","age":"child"},"P-003":{"household":"H-002","age":"adult"},"P-004":{"household":"H-003","age":"adult"},"P-005":{"household":"H-004","age":"adult"},"P-006":{"household":"H-005","age":"adult"},"P-007":{"household":"H-006","age":"adult"},"P-008":{"household":"H-006","age":"child"},"P-009":{"household":"H-006","age":"youth"},"P-010":{"household":"H-007","age":"adult"},"P-011":{"household":"H-007","age":"youth"},"P-012":{"household":"H-008","age":"adult"},"P-013":{"household":"H-009","age":"adult"},"P-014":{"household":"H-009","age":"child"},"P-015":{"household":"H-010","age":"adult"},"P-016":{"household":"H-011","age":"adult"},"P-017":{"household":"H-012","age":"adult"},"P-018":{"household":"H-012","age":"child"},"P-019":{"household":"H-012","age":"youth"},"P-020":{"household":"H-013","age":"adult"},"P-021":{"household":"H-013","age":"child"},"P-022":{"household":"H-014","age":"adult"},"P-023":{"household":"H-014","age":"child"},"P-024":{"household":"H-015","age":"adult"},"P-025":{"household":"H-016","age":"older"},"P-026":{"household":"H-017","age":"adult"},"P-027":{"household":"H-017","age":"child"},"P-028":{"household":"H-018","age":"adult"},"P-029":{"household":"H-018","age":"youth"},"P-030":{"household":"H-019","age":"adult"},"P-031":{"household":"H-020","age":"adult"},"P-032":{"household":"H-020","age":"child"},"P-033":{"household":"H-020","age":"youth"},"P-034":{"household":"H-021","age":"adult"},"P-035":{"household":"H-021","age":"youth"},"P-036":{"household":"H-022","age":"adult"},"P-037":{"household":"H-022","age":"child"},"P-038":{"household":"H-022","age":"youth"},"P-039":{"household":"H-023","age":"adult"},"P-040":{"household":"H-023","age":"child"},"P-041":{"household":"H-024","age":"adult"},"P-042":{"household":"H-025","age":"adult"},"P-043":{"household":"H-026","age":"adult"},"P-044":{"household":"H-026","age":"child"},"P-045":{"household":"H-027","age":"adult"},"P-046":{"household":"H-028","age":"adult"},"P-047":{"household":"H-029","age":"older"},"P-048":{"household":"H-030","age":"adult"},"P-049":{"household":"H-031","age":"adult"},"P-050":{"household":"H-032","age":"adult"},"P-051":{"household":"H-032","age":"youth"},"P-052":{"household":"H-033","age":"adult"},"P-053":{"household":"H-033","age":"youth"},"P-054":{"household":"H-034","age":"older"},"P-055":{"household":"H-035","age":"adult"},"P-056":{"household":"H-036","age":"adult"},"P-057":{"household":"H-037","age":"older"},"P-058":{"household":"H-038","age":"adult"},"P-059":{"household":"H-038","age":"youth"},"P-060":{"household":"H-039","age":"adult"},"P-061":{"household":"H-040","age":"adult"},"P-062":{"household":"H-041","age":"older"},"P-063":{"household":"H-042","age":"adult"},"P-064":{"household":"H-043","age":"adult"},"P-065":{"household":"H-044","age":"adult"},"P-066":{"household":"H-044","age":"child"},"P-067":{"household":"H-044","age":"youth"},"P-068":{"household":"H-045","age":"adult"},"P-069":{"household":"H-045","age":"youth"},"P-070":{"household":"H-046","age":"adult"},"P-071":{"household":"H-046","age":"child"},"P-072":{"household":"H-046","age":"youth"},"P-073":{"household":"H-047","age":"adult"},"P-074":{"household":"H-048","age":"older"},"P-075":{"household":"H-049","age":"adult"},"P-076":{"household":"H-049","age":"youth"},"P-077":{"household":"H-050","age":"adult"},"P-078":{"household":"H-051","age":"adult"},"P-079":{"household":"H-051","age":"child"},"P-080":{"household":"H-052","age":"adult"},"P-081":{"household":"H-052","age":"child"},"P-082":{"household":"H-052","age":"youth"},"P-083":{"household":"H-053","age":"adult"},"P-084":{"household":"H-053","age":"child"},"P-085":{"household":"H-054","age":"adult"},"P-086":{"household":"H-055","age":"adult"},"P-087":{"household":"H-055","age":"child"},"P-088":{"household":"H-055","age":"youth"},"P-089":{"household":"H-056","age":"older"},"P-090":{"household":"H-057","age":"adult"},"P-091":{"household":"H-058","age":"adult"},"P-092":{"household":"H-059","age":"adult"},"P-093":{"household":"H-060","age":"adult"},"P-094":{"household":"H-060","age":"child"},"P-095":{"household":"H-061","age":"older"},"P-096":{"household":"H-062","age":"adult"},"P-097":{"household":"H-062","age":"child"},"P-098":{"household":"H-063","age":"adult"},"P-099":{"household":"H-064","age":"adult"},"P-100":{"household":"H-065","age":"adult"},"P-101":{"household":"H-066","age":"adult"},"P-102":{"household":"H-066","age":"youth"},"P-103":{"household":"H-067","age":"older"},"P-104":{"household":"H-068","age":"adult"},"P-105":{"household":"H-068","age":"child"},"P-106":{"household":"H-069","age":"adult"},"P-107":{"household":"H-070","age":"adult"},"P-108":{"household":"H-070","age":"child"},"P-109":{"household":"H-071","age":"adult"},"P-110":{"household":"H-072","age":"adult"},"P-111":{"household":"H-073","age":"older"},"P-112":{"household":"H-074","age":"adult"},"P-113":{"household":"H-075","age":"adult"},"P-114":{"household":"H-075","age":"youth"},"P-115":{"household":"H-076","age":"adult"},"P-116":{"household":"H-077","age":"adult"},"P-117":{"household":"H-078","age":"adult"},"P-118":{"household":"H-079","age":"older"},"P-119":{"household":"H-080","age":"adult"},"P-120":{"household":"H-081","age":"adult"},"P-121":{"household":"H-082","age":"adult"},"P-122":{"household":"H-082","age":"child"},"P-123":{"household":"H-083","age":"adult"},"P-124":{"household":"H-083","age":"child"},"P-125":{"household":"H-084","age":"adult"},"P-126":{"household":"H-085","age":"adult"},"P-127":{"household":"H-086","age":"older"},"P-128":{"household":"H-087","age":"adult"},"P-129":{"household":"H-087","age":"child"},"P-130":{"household":"H-088","age":"older"},"P-131":{"household":"H-089","age":"adult"},"P-132":{"household":"H-089","age":"child"},"P-133":{"household":"H-090","age":"adult"},"P-134":{"household":"H-090","age":"child"},"P-135":{"household":"H-091","age":"adult"},"P-136":{"household":"H-092","age":"older"},"P-137":{"household":"H-093","age":"adult"},"P-138":{"household":"H-094","age":"older"},"P-139":{"household":"H-095","age":"adult"},"P-140":{"household":"H-095","age":"child"},"P-141":{"household":"H-096","age":"adult"},"P-142":{"household":"H-097","age":"adult"},"P-143":{"household":"H-098","age":"adult"},"P-144":{"household":"H-099","age":"adult"},"P-145":{"household":"H-099","age":"child"},"P-146":{"household":"H-099","age":"youth"},"P-147":{"household":"H-100","age":"adult"},"P-148":{"household":"H-100","age":"child"},"P-149":{"household":"H-101","age":"adult"},"P-150":{"household":"H-101","age":"child"},"P-151":{"household":"H-102","age":"adult"},"P-152":{"household":"H-103","age":"adult"},"P-153":{"household":"H-103","age":"youth"},"P-154":{"household":"H-104","age":"older"},"P-155":{"household":"H-105","age":"adult"},"P-156":{"household":"H-105","age":"child"},"P-157":{"household":"H-106","age":"adult"},"P-158":{"household":"H-107","age":"adult"},"P-159":{"household":"H-107","age":"child"},"P-160":{"household":"H-108","age":"older"},"P-161":{"household":"H-109","age":"older"},"P-162":{"household":"H-110","age":"adult"},"P-163":{"household":"H-111","age":"adult"},"P-164":{"household":"H-111","age":"youth"},"P-165":{"household":"H-112","age":"adult"},"P-166":{"household":"H-112","age":"youth"},"P-167":{"household":"H-113","age":"adult"},"P-168":{"household":"H-114","age":"adult"},"P-169":{"household":"H-114","age":"youth"},"P-170":{"household":"H-115","age":"older"},"P-171":{"household":"H-116","age":"adult"},"P-172":{"household":"H-116","age":"child"},"P-173":{"household":"H-117","age":"adult"},"P-174":{"household":"H-117","age":"child"},"P-175":{"household":"H-118","age":"adult"},"P-176":{"household":"H-119","age":"older"},"P-177":{"household":"H-120","age":"adult"},"P-178":{"household":"H-121","age":"older"},"P-179":{"household":"H-122","age":"adult"},"P-180":{"household":"H-122","age":"child"},"P-181":{"household":"H-123","age":"adult"},"P-182":{"household":"H-123","age":"youth"},"P-183":{"household":"H-124","age":"adult"},"P-184":{"household":"H-124","age":"child"},"P-185":{"household":"H-125","age":"older"},"P-186":{"household":"H-126","age":"adult"},"P-187":{"household":"H-127","age":"adult"},"P-188":{"household":"H-128","age":"adult"},"P-189":{"household":"H-129","age":"older"},"P-190":{"household":"H-130","age":"adult"},"P-191":{"household":"H-131","age":"adult"},"P-192":{"household":"H-131","age":"child"},"P-193":{"household":"H-132","age":"adult"},"P-194":{"household":"H-133","age":"adult"},"P-195":{"household":"H-134","age":"adult"},"P-196":{"household":"H-135","age":"adult"},"P-197":{"household":"H-136","age":"adult"},"P-198":{"household":"H-136","age":"youth"},"P-199":{"household":"H-137","age":"adult"},"P-200":{"household":"H-137","age":"child"},"P-201":{"household":"H-138","age":"adult"},"P-202":{"household":"H-139","age":"adult"},"P-203":{"household":"H-139","age":"child"},"P-204":{"household":"H-140","age":"adult"},"P-205":{"household":"H-140","age":"youth"},"P-206":{"household":"H-141","age":"adult"},"P-207":{"household":"H-142","age":"adult"},"P-208":{"household":"H-142","age":"child"},"P-209":{"household":"H-143","age":"adult"},"P-210":{"household":"H-144","age":"adult"},"P-211":{"household":"H-144","age":"child"},"P-212":{"household":"H-145","age":"adult"},"P-213":{"household":"H-146","age":"adult"},"P-214":{"household":"H-146","age":"child"},"P-215":{"household":"H-147","age":"adult"},"P-216":{"household":"H-147","age":"child"},"P-217":{"household":"H-148","age":"adult"},"P-218":{"household":"H-149","age":"adult"},"P-219":{"household":"H-150","age":"adult"},"P-220":{"household":"H-151","age":"adult"},"P-221":{"household":"H-151","age":"child"},"P-222":{"household":"H-152","age":"adult"},"P-223":{"household":"H-153","age":"older"},"P-224":{"household":"H-154","age":"adult"},"P-225":{"household":"H-155","age":"adult"},"P-226":{"household":"H-155","age":"child"},"P-227":{"household":"H-155","age":"youth"},"P-228":{"household":"H-156","age":"adult"},"P-229":{"household":"H-156","age":"youth"},"P-230":{"household":"H-157","age":"adult"},"P-231":{"household":"H-157","age":"child"},"P-232":{"household":"H-158","age":"adult"},"P-233":{"household":"H-158","age":"child"},"P-234":{"household":"H-158","age":"youth"},"P-235":{"household":"H-159","age":"older"},"P-236":{"household":"H-160","age":"adult"},"P-237":{"household":"H-160","age":"youth"},"P-238":{"household":"H-161","age":"older"},"P-239":{"household":"H-162","age":"older"},"P-240":{"household":"H-163","age":"adult"},"P-241":{"household":"H-164","age":"adult"},"P-242":{"household":"H-165","age":"older"},"P-243":{"household":"H-166","age":"adult"},"P-244":{"household":"H-167","age":"adult"},"P-245":{"household":"H-168","age":"adult"},"P-246":{"household":"H-169","age":"older"},"P-247":{"household":"H-170","age":"adult"},"P-248":{"household":"H-171","age":"adult"},"P-249":{"household":"H-172","age":"adult"},"P-250":{"household":"H-172","age":"youth"},"P-251":{"household":"H-173","age":"older"},"P-252":{"household":"H-174","age":"older"},"P-253":{"household":"H-175","age":"adult"},"P-254":{"household":"H-175","age":"child"},"P-255":{"household":"H-176","age":"older"},"P-256":{"household":"H-177","age":"adult"},"P-257":{"household":"H-177","age":"child"},"P-258":{"household":"H-178","age":"adult"},"P-259":{"household":"H-179","age":"adult"},"P-260":{"household":"H-180","age":"adult"},"P-261":{"household":"H-181","age":"adult"},"P-262":{"household":"H-182","age":"adult"},"P-263":{"household":"H-182","age":"child"},"P-264":{"household":"H-183","age":"older"},"P-265":{"household":"H-184","age":"adult"},"P-266":{"household":"H-185","age":"adult"},"P-267":{"household":"H-186","age":"older"},"P-268":{"household":"H-187","age":"adult"},"P-269":{"household":"H-188","age":"adult"},"P-270":{"household":"H-189","age":"older"},"P-271":{"household":"H-190","age":"older"},"P-272":{"household":"H-191","age":"adult"},"P-273":{"household":"H-192","age":"adult"},"P-274":{"household":"H-192","age":"child"},"P-275":{"household":"H-192","age":"youth"},"P-276":{"household":"H-193","age":"adult"},"P-277":{"household":"H-194","age":"adult"},"P-278":{"household":"H-194","age":"youth"},"P-279":{"household":"H-195","age":"adult"},"P-280":{"household":"H-195","age":"child"},"P-281":{"household":"H-195","age":"youth"},"P-282":{"household":"H-196","age":"older"},"P-283":{"household":"H-197","age":"adult"},"P-284":{"household":"H-198","age":"adult"},"P-285":{"household":"H-198","age":"child"},"P-286":{"household":"H-198","age":"youth"},"P-287":{"household":"H-199","age":"older"},"P-288":{"household":"H-200","age":"adult"},"P-289":{"household":"H-201","age":"adult"},"P-290":{"household":"H-201","age":"child"},"P-291":{"household":"H-202","age":"older"},"P-292":{"household":"H-203","age":"adult"},"P-293":{"household":"H-203","age":"child"},"P-294":{"household":"H-204","age":"adult"},"P-295":{"household":"H-204","age":"child"},"P-296":{"household":"H-205","age":"adult"},"P-297":{"household":"H-206","age":"adult"},"P-298":{"household":"H-206","age":"child"},"P-299":{"household":"H-207","age":"older"},"P-300":{"household":"H-208","age":"adult"},"P-301":{"household":"H-209","age":"older"},"P-302":{"household":"H-210","age":"older"},"P-303":{"household":"H-211","age":"adult"},"P-304":{"household":"H-212","age":"older"},"P-305":{"household":"H-213","age":"adult"},"P-306":{"household":"H-213","age":"child"},"P-307":{"household":"H-214","age":"adult"},"P-308":{"household":"H-214","age":"child"},"P-309":{"household":"H-215","age":"adult"},"P-310":{"household":"H-216","age":"adult"},"P-311":{"household":"H-217","age":"adult"},"P-312":{"household":"H-218","age":"adult"},"P-313":{"household":"H-219","age":"adult"},"P-314":{"household":"H-220","age":"adult"},"P-315":{"household":"H-220","age":"child"},"P-316":{"household":"H-221","age":"adult"},"P-317":{"household":"H-222","age":"adult"},"P-318":{"household":"H-223","age":"adult"},"P-319":{"household":"H-224","age":"older"},"P-320":{"household":"H-225","age":"adult"},"P-321":{"household":"H-226","age":"adult"},"P-322":{"household":"H-227","age":"adult"},"P-323":{"household":"H-228","age":"adult"},"P-324":{"household":"H-229","age":"adult"},"P-325":{"household":"H-229","age":"child"},"P-326":{"household":"H-230","age":"adult"},"P-327":{"household":"H-230","age":"youth"},"P-328":{"household":"H-231","age":"older"},"P-329":{"household":"H-232","age":"adult"},"P-330":{"household":"H-233","age":"adult"},"P-331":{"household":"H-233","age":"youth"},"P-332":{"household":"H-234","age":"adult"},"P-333":{"household":"H-234","age":"child"},"P-334":{"household":"H-235","age":"adult"},"P-335":{"household":"H-235","age":"youth"},"P-336":{"household":"H-236","age":"adult"},"P-337":{"household":"H-237","age":"adult"},"P-338":{"household":"H-237","age":"child"},"P-339":{"household":"H-238","age":"older"},"P-340":{"household":"H-239","age":"adult"},"P-341":{"household":"H-240","age":"adult"},"P-342":{"household":"H-240","age":"child"},"P-343":{"household":"H-241","age":"adult"},"P-344":{"household":"H-241","age":"child"},"P-345":{"household":"H-242","age":"adult"},"P-346":{"household":"H-242","age":"child"},"P-347":{"household":"H-243","age":"adult"},"P-348":{"household":"H-243","age":"child"},"P-349":{"household":"H-244","age":"adult"},"P-350":{"household":"H-244","age":"child"},"P-351":{"household":"H-245","age":"adult"},"P-352":{"household":"H-246","age":"adult"},"P-353":{"household":"H-246","age":"child"},"P-354":{"household":"H-247","age":"adult"},"P-355":{"household":"H-248","age":"adult"},"P-356":{"household":"H-249","age":"older"},"P-357":{"household":"H-250","age":"older"},"P-358":{"household":"H-251","age":"adult"},"P-359":{"household":"H-251","age":"youth"},"P-360":{"household":"H-252","age":"adult"},"P-361":{"household":"H-253","age":"adult"},"P-362":{"household":"H-254","age":"adult"},"P-363":{"household":"H-255","age":"older"},"P-364":{"household":"H-256","age":"adult"},"P-365":{"household":"H-257","age":"adult"},"P-366":{"household":"H-257","age":"child"},"P-367":{"household":"H-258","age":"adult"},"P-368":{"household":"H-259","age":"older"},"P-369":{"household":"H-260","age":"adult"},"P-370":{"household":"H-260","age":"child"},"P-371":{"household":"H-260","age":"youth"},"P-372":{"household":"H-261","age":"adult"},"P-373":{"household":"H-262","age":"adult"},"P-374":{"household":"H-262","age":"youth"},"P-375":{"household":"H-263","age":"adult"},"P-376":{"household":"H-263","age":"child"},"P-377":{"household":"H-264","age":"adult"},"P-378":{"household":"H-264","age":"child"},"P-379":{"household":"H-265","age":"older"},"P-380":{"household":"H-266","age":"older"},"P-381":{"household":"H-267","age":"older"},"P-382":{"household":"H-268","age":"adult"},"P-383":{"household":"H-268","age":"child"},"P-384":{"household":"H-268","age":"youth"},"P-385":{"household":"H-269","age":"adult"},"P-386":{"household":"H-270","age":"adult"},"P-387":{"household":"H-271","age":"adult"},"P-388":{"household":"H-271","age":"child"},"P-389":{"household":"H-272","age":"adult"},"P-390":{"household":"H-273","age":"adult"},"P-391":{"household":"H-274","age":"adult"},"P-392":{"household":"H-275","age":"adult"},"P-393":{"household":"H-276","age":"older"},"P-394":{"household":"H-277","age":"adult"},"P-395":{"household":"H-277","age":"youth"},"P-396":{"household":"H-278","age":"adult"},"P-397":{"household":"H-279","age":"adult"},"P-398":{"household":"H-279","age":"child"},"P-399":{"household":"H-280","age":"adult"},"P-400":{"household":"H-281","age":"adult"},"P-401":{"household":"H-282","age":"adult"},"P-402":{"household":"H-283","age":"older"},"P-403":{"household":"H-284","age":"adult"},"P-404":{"household":"H-284","age":"child"},"P-405":{"household":"H-284","age":"youth"},"P-406":{"household":"H-285","age":"adult"},"P-407":{"household":"H-286","age":"adult"},"P-408":{"household":"H-286","age":"child"},"P-409":{"household":"H-287","age":"adult"},"P-410":{"household":"H-287","age":"youth"},"P-411":{"household":"H-288","age":"adult"},"P-412":{"household":"H-289","age":"older"},"P-413":{"household":"H-290","age":"adult"},"P-414":{"household":"H-290","age":"child"},"P-415":{"household":"H-291","age":"adult"},"P-416":{"household":"H-292","age":"adult"},"P-417":{"household":"H-293","age":"adult"},"P-418":{"household":"H-293","age":"child"},"P-419":{"household":"H-294","age":"adult"},"P-420":{"household":"H-294","age":"child"},"P-421":{"household":"H-295","age":"older"},"P-422":{"household":"H-296","age":"adult"},"P-423":{"household":"H-297","age":"adult"},"P-424":{"household":"H-298","age":"adult"},"P-425":{"household":"H-298","age":"child"},"P-426":{"household":"H-299","age":"adult"},"P-427":{"household":"H-299","age":"child"},"P-428":{"household":"H-300","age":"adult"},"P-429":{"household":"H-300","age":"child"},"P-430":{"household":"H-300","age":"youth"},"P-431":{"household":"H-301","age":"adult"},"P-432":{"household":"H-302","age":"adult"},"P-433":{"household":"H-303","age":"adult"},"P-434":{"household":"H-304","age":"adult"},"P-435":{"household":"H-304","age":"child"},"P-436":{"household":"H-304","age":"youth"},"P-437":{"household":"H-305","age":"older"},"P-438":{"household":"H-306","age":"adult"},"P-439":{"household":"H-307","age":"adult"},"P-440":{"household":"H-307","age":"youth"},"P-441":{"household":"H-308","age":"adult"},"P-442":{"household":"H-308","age":"child"},"P-443":{"household":"H-308","age":"youth"},"P-444":{"household":"H-309","age":"adult"},"P-445":{"household":"H-309","age":"child"},"P-446":{"household":"H-310","age":"adult"},"P-447":{"household":"H-310","age":"youth"},"P-448":{"household":"H-311","age":"adult"},"P-449":{"household":"H-312","age":"older"},"P-450":{"household":"H-313","age":"adult"},"P-451":{"household":"H-313","age":"child"},"P-452":{"household":"H-314","age":"adult"},"P-453":{"household":"H-314","age":"youth"},"P-454":{"household":"H-315","age":"adult"},"P-455":{"household":"H-316","age":"adult"},"P-456":{"household":"H-316","age":"youth"},"P-457":{"household":"H-317","age":"adult"},"P-458":{"household":"H-318","age":"adult"},"P-459":{"household":"H-318","age":"youth"},"P-460":{"household":"H-319","age":"adult"},"P-461":{"household":"H-320","age":"adult"},"P-462":{"household":"H-320","age":"child"},"P-463":{"household":"H-321","age":"adult"},"P-464":{"household":"H-322","age":"older"},"P-465":{"household":"H-323","age":"adult"},"P-466":{"household":"H-324","age":"adult"},"P-467":{"household":"H-325","age":"adult"},"P-468":{"household":"H-325","age":"child"},"P-469":{"household":"H-326","age":"older"},"P-470":{"household":"H-327","age":"adult"},"P-471":{"household":"H-327","age":"youth"},"P-472":{"household":"H-328","age":"adult"},"P-473":{"household":"H-329","age":"older"},"P-474":{"household":"H-330","age":"older"},"P-475":{"household":"H-331","age":"older"},"P-476":{"household":"H-332","age":"adult"},"P-477":{"household":"H-333","age":"adult"},"P-478":{"household":"H-334","age":"adult"},"P-479":{"household":"H-335","age":"adult"},"P-480":{"household":"H-335","age":"child"},"P-481":{"household":"H-336","age":"adult"},"P-482":{"household":"H-336","age":"child"},"P-483":{"household":"H-337","age":"older"},"P-484":{"household":"H-338","age":"adult"},"P-485":{"household":"H-338","age":"child"},"P-486":{"household":"H-339","age":"adult"},"P-487":{"household":"H-339","age":"child"},"P-488":{"household":"H-340","age":"adult"},"P-489":{"household":"H-340","age":"child"},"P-490":{"household":"H-341","age":"adult"},"P-491":{"household":"H-342","age":"adult"},"P-492":{"household":"H-343","age":"adult"},"P-493":{"household":"H-343","age":"child"},"P-494":{"household":"H-344","age":"adult"},"P-495":{"household":"H-345","age":"adult"},"P-496":{"household":"H-345","age":"youth"},"P-497":{"household":"H-346","age":"older"},"P-498":{"household":"H-347","age":"adult"},"P-499":{"household":"H-348","age":"adult"},"P-500":{"household":"H-349","age":"older"},"P-501":{"household":"H-350","age":"adult"},"P-502":{"household":"H-351","age":"adult"},"P-503":{"household":"H-352","age":"adult"},"P-504":{"household":"H-352","age":"child"},"P-505":{"household":"H-352","age":"youth"},"P-506":{"household":"H-353","age":"adult"},"P-507":{"household":"H-353","age":"child"},"P-508":{"household":"H-354","age":"adult"},"P-509":{"household":"H-355","age":"adult"},"P-510":{"household":"H-355","age":"youth"},"P-511":{"household":"H-356","age":"older"},"P-512":{"household":"H-357","age":"adult"},"P-513":{"household":"H-358","age":"adult"},"P-514":{"household":"H-359","age":"adult"},"P-515":{"household":"H-360","age":"adult"},"P-516":{"household":"H-361","age":"adult"},"P-517":{"household":"H-361","age":"child"},"P-518":{"household":"H-362","age":"adult"},"P-519":{"household":"H-363","age":"adult"},"P-520":{"household":"H-363","age":"youth"},"P-521":{"household":"H-364","age":"older"},"P-522":{"household":"H-365","age":"adult"},"P-523":{"household":"H-366","age":"older"},"P-524":{"household":"H-367","age":"older"},"P-525":{"household":"H-368","age":"adult"},"P-526":{"household":"H-368","age":"youth"},"P-527":{"household":"H-369","age":"adult"},"P-528":{"household":"H-370","age":"adult"},"P-529":{"household":"H-371","age":"adult"},"P-530":{"household":"H-372","age":"adult"},"P-531":{"household":"H-373","age":"adult"},"P-532":{"household":"H-373","age":"child"},"P-533":{"household":"H-374","age":"adult"},"P-534":{"household":"H-375","age":"adult"},"P-535":{"household":"H-375","age":"child"},"P-536":{"household":"H-376","age":"older"},"P-537":{"household":"H-377","age":"adult"},"P-538":{"household":"H-378","age":"adult"},"P-539":{"household":"H-378","age":"child"},"P-540":{"household":"H-379","age":"adult"},"P-541":{"household":"H-380","age":"adult"},"P-542":{"household":"H-381","age":"older"},"P-543":{"household":"H-382","age":"adult"},"P-544":{"household":"H-383","age":"adult"},"P-545":{"household":"H-384","age":"older"},"P-546":{"household":"H-385","age":"older"},"P-547":{"household":"H-386","age":"older"},"P-548":{"household":"H-387","age":"older"},"P-549":{"household":"H-388","age":"adult"},"P-550":{"household":"H-388","age":"child"},"P-551":{"household":"H-389","age":"older"},"P-552":{"household":"H-390","age":"adult"},"P-553":{"household":"H-390","age":"youth"},"P-554":{"household":"H-391","age":"older"},"P-555":{"household":"H-392","age":"adult"},"P-556":{"household":"H-393","age":"adult"},"P-557":{"household":"H-394","age":"adult"},"P-558":{"household":"H-395","age":"older"},"P-559":{"household":"H-396","age":"adult"},"P-560":{"household":"H-397","age":"adult"},"P-561":{"household":"H-398","age":"adult"},"P-562":{"household":"H-399","age":"adult"},"P-563":{"household":"H-400","age":"adult"},"P-564":{"household":"H-400","age":"child"},"P-565":{"household":"H-401","age":"adult"},"P-566":{"household":"H-401","age":"child"},"P-567":{"household":"H-401","age":"youth"},"P-568":{"household":"H-402","age":"adult"},"P-569":{"household":"H-403","age":"adult"},"P-570":{"household":"H-403","age":"child"},"P-571":{"household":"H-404","age":"adult"},"P-572":{"household":"H-405","age":"adult"},"P-573":{"household":"H-405","age":"child"},"P-574":{"household":"H-406","age":"older"},"P-575":{"household":"H-407","age":"older"},"P-576":{"household":"H-408","age":"adult"},"P-577":{"household":"H-409","age":"adult"},"P-578":{"household":"H-410","age":"adult"},"P-579":{"household":"H-410","age":"youth"},"P-580":{"household":"H-411","age":"adult"},"P-581":{"household":"H-412","age":"adult"},"P-582":{"household":"H-412","age":"child"},"P-583":{"household":"H-413","age":"older"},"P-584":{"household":"H-414","age":"adult"},"P-585":{"household":"H-414","age":"child"},"P-586":{"household":"H-415","age":"adult"},"P-587":{"household":"H-416","age":"adult"},"P-588":{"household":"H-417","age":"adult"},"P-589":{"household":"H-417","age":"youth"},"P-590":{"household":"H-418","age":"adult"},"P-591":{"household":"H-419","age":"adult"},"P-592":{"household":"H-420","age":"adult"},"P-593":{"household":"H-421","age":"adult"},"P-594":{"household":"H-422","age":"adult"},"P-595":{"household":"H-423","age":"older"},"P-596":{"household":"H-424","age":"adult"},"P-597":{"household":"H-424","age":"child"},"P-598":{"household":"H-425","age":"older"},"P-599":{"household":"H-426","age":"adult"},"P-600":{"household":"H-426","age":"youth"},"P-601":{"household":"H-427","age":"adult"},"P-602":{"household":"H-428","age":"adult"},"P-603":{"household":"H-429","age":"adult"},"P-604":{"household":"H-429","age":"youth"},"P-605":{"household":"H-430","age":"adult"},"P-606":{"household":"H-431","age":"adult"},"P-607":{"household":"H-432","age":"older"},"P-608":{"household":"H-433","age":"adult"},"P-609":{"household":"H-433","age":"youth"},"P-610":{"household":"H-434","age":"adult"},"P-611":{"household":"H-434","age":"youth"},"P-612":{"household":"H-435","age":"adult"},"P-613":{"household":"H-436","age":"adult"},"P-614":{"household":"H-436","age":"youth"},"P-615":{"household":"H-437","age":"adult"},"P-616":{"household":"H-438","age":"older"},"P-617":{"household":"H-439","age":"older"},"P-618":{"household":"H-440","age":"adult"},"P-619":{"household":"H-440","age":"child"},"P-620":{"household":"H-441","age":"adult"},"P-621":{"household":"H-442","age":"adult"},"P-622":{"household":"H-442","age":"child"},"P-623":{"household":"H-443","age":"adult"},"P-624":{"household":"H-443","age":"youth"},"P-625":{"household":"H-444","age":"adult"},"P-626":{"household":"H-444","age":"child"},"P-627":{"household":"H-445","age":"adult"},"P-628":{"household":"H-446","age":"adult"},"P-629":{"household":"H-447","age":"adult"},"P-630":{"household":"H-447","age":"child"},"P-631":{"household":"H-448","age":"adult"},"P-632":{"household":"H-449","age":"adult"},"P-633":{"household":"H-449","age":"youth"},"P-634":{"household":"H-450","age":"adult"},"P-635":{"household":"H-450","age":"child"},"P-636":{"household":"H-451","age":"adult"},"P-637":{"household":"H-451","age":"youth"},"P-638":{"household":"H-452","age":"adult"},"P-639":{"household":"H-452","age":"child"},"P-640":{"household":"H-453","age":"older"},"P-641":{"household":"H-454","age":"older"},"P-642":{"household":"H-455","age":"adult"},"P-643":{"household":"H-456","age":"adult"},"P-644":{"household":"H-457","age":"adult"},"P-645":{"household":"H-458","age":"older"},"P-646":{"household":"H-459","age":"older"},"P-647":{"household":"H-460","age":"adult"},"P-648":{"household":"H-461","age":"older"},"P-649":{"household":"H-462","age":"older"},"P-650":{"household":"H-463","age":"older"},"P-651":{"household":"H-464","age":"adult"},"P-652":{"household":"H-464","age":"child"},"P-653":{"household":"H-465","age":"adult"},"P-654":{"household":"H-466","age":"older"},"P-655":{"household":"H-467","age":"adult"},"P-656":{"household":"H-468","age":"adult"},"P-657":{"household":"H-469","age":"adult"},"P-658":{"household":"H-470","age":"adult"},"P-659":{"household":"H-470","age":"youth"},"P-660":{"household":"H-471","age":"adult"},"P-661":{"household":"H-471","age":"child"},"P-662":{"household":"H-471","age":"youth"},"P-663":{"household":"H-472","age":"adult"},"P-664":{"household":"H-473","age":"adult"},"P-665":{"household":"H-474","age":"older"},"P-666":{"household":"H-475","age":"older"},"P-667":{"household":"H-476","age":"older"},"P-668":{"household":"H-477","age":"adult"},"P-669":{"household":"H-477","age":"child"},"P-670":{"household":"H-478","age":"adult"},"P-671":{"household":"H-479","age":"older"},"P-672":{"household":"H-480","age":"older"},"P-673":{"household":"H-481","age":"adult"},"P-674":{"household":"H-481","age":"child"},"P-675":{"household":"H-482","age":"adult"},"P-676":{"household":"H-483","age":"adult"},"P-677":{"household":"H-484","age":"adult"},"P-678":{"household":"H-485","age":"older"},"P-679":{"household":"H-486","age":"adult"},"P-680":{"household":"H-487","age":"adult"},"P-681":{"household":"H-487","age":"youth"},"P-682":{"household":"H-488","age":"adult"},"P-683":{"household":"H-488","age":"child"},"P-684":{"household":"H-488","age":"youth"},"P-685":{"household":"H-489","age":"adult"},"P-686":{"household":"H-490","age":"older"},"P-687":{"household":"H-491","age":"adult"},"P-688":{"household":"H-492","age":"older"},"P-689":{"household":"H-493","age":"adult"},"P-690":{"household":"H-493","age":"youth"},"P-691":{"household":"H-494","age":"adult"},"P-692":{"household":"H-494","age":"youth"},"P-693":{"household":"H-495","age":"adult"},"P-694":{"household":"H-496","age":"adult"},"P-695":{"household":"H-497","age":"adult"},"P-696":{"household":"H-497","age":"child"},"P-697":{"household":"H-497","age":"youth"},"P-698":{"household":"H-498","age":"adult"},"P-699":{"household":"H-499","age":"adult"},"P-700":{"household":"H-499","age":"child"},"P-701":{"household":"H-500","age":"older"},"P-702":{"household":"H-501","age":"adult"}},"merged":{},"removed":[]},"programs":{"pantry":"Food Pantry","advice":"Money Advice","homework":"Homework Club","lunch":"Friday Lunch","events":"Community Events"},"activities":{"pantry-0":{"program":"pantry","title":"Pantry day","date":"2026-01-04","attendees":["P-005","P-024","P-031","P-091","P-106","P-113","P-125","P-142","P-155","P-162","P-171","P-181","P-235","P-247","P-249","P-258","P-279","P-287","P-303","P-323","P-337","P-355","P-369","P-399","P-406","P-421","P-433","P-465","P-499","P-528","P-530","P-561","P-565","P-576","P-578","P-580","P-620","P-627","P-676","P-680","P-701"],"head_count":0,"is_head_count_blank":true},"pantry-1":{"program":"pantry","title":"Pantry day","date":"2026-02-04","attendees":["P-010","P-089","P-118","P-133","P-162","P-246","P-252","P-258","P-260","P-269","P-301","P-394","P-397","P-401","P-406","P-412","P-434","P-438","P-444","P-454","P-458","P-463","P-470","P-475","P-516","P-527","P-528","P-541","P-561","P-565","P-572","P-574","P-577","P-592","P-594","P-607","P-617","P-628","P-631","P-645"],"head_count":0,"is_head_count_blank":true},"pantry-2":{"program":"pantry","title":"Pantry day","date":"2026-03-04","attendees":["P-048","P-050","P-061","P-089","P-092","P-116","P-119","P-121","P-128","P-143","P-147","P-188","P-199","P-206","P-215","P-217","P-242","P-261","P-262","P-271","P-276","P-283","P-319","P-330","P-355","P-393","P-396","P-402","P-407","P-417","P-421","P-441","P-444","P-498","P-500","P-509","P-513","P-523","P-530","P-544","P-547","P-552","P-610","P-620","P-623","P-629","P-646","P-653","P-677","P-685","P-701"],"head_count":0,"is_head_count_blank":true},"pantry-3":{"program":"pantry","title":"Pantry day","date":"2026-04-04","attendees":["P-005","P-010","P-016","P-034","P-045","P-048","P-054","P-063","P-083","P-085","P-110","P-117","P-119","P-131","P-157","P-163","P-168","P-173","P-175","P-194","P-224","P-242","P-248","P-258","P-316","P-323","P-340","P-345","P-356","P-360","P-361","P-363","P-367","P-375","P-385","P-394","P-399","P-419","P-438","P-455","P-461","P-474","P-483","P-497","P-502","P-506","P-513","P-522","P-533","P-552","P-559","P-578","P-610","P-629","P-634","P-673","P-675","P-679","P-701"],"head_count":0,"is_head_count_blank":true},"pantry-4":{"program":"pantry","title":"Pantry day","date":"2026-05-04","attendees":["P-016","P-036","P-057","P-063","P-113","P-127","P-131","P-143","P-144","P-175","P-179","P-210","P-212","P-242","P-252","P-283","P-299","P-304","P-349","P-363","P-373","P-417","P-422","P-431","P-458","P-475","P-490","P-506","P-528","P-544","P-546","P-556","P-559","P-580","P-606","P-646","P-663","P-671","P-693"],"head_count":0,"is_head_count_blank":true},"pantry-5":{"program":"pantry","title":"Pantry day","date":"2026-06-04","attendees":["P-003","P-024","P-052","P-057","P-061","P-091","P-110","P-116","P-118","P-130","P-133","P-138","P-141","P-144","P-151","P-191","P-210","P-212","P-218","P-228","P-236","P-241","P-246","P-260","P-262","P-270","P-272","P-284","P-297","P-310","P-316","P-321","P-332","P-349","P-369","P-396","P-397","P-402","P-407","P-411","P-413","P-455","P-490","P-509","P-513","P-516","P-523","P-538","P-562","P-576","P-603","P-627","P-650","P-680","P-693"],"head_count":0,"is_head_count_blank":true},"pantry-6":{"program":"pantry","title":"Pantry day","date":"2026-07-04","attendees":["P-016","P-017","P-074","P-121","P-136","P-139","P-141","P-151","P-152","P-155","P-157","P-168","P-173","P-217","P-232","P-236","P-248","P-270","P-282","P-288","P-304","P-393","P-401","P-411","P-444","P-450","P-454","P-463","P-527","P-547","P-548","P-557","P-632","P-642","P-668","P-702"],"head_count":0,"is_head_count_blank":true},"pantry-7":{"program":"pantry","title":"Pantry day","date":"2026-08-04","attendees":["P-013","P-030","P-083","P-096","P-116","P-141","P-155","P-232","P-235","P-248","P-265","P-270","P-272","P-276","P-282","P-283","P-289","P-312","P-321","P-332","P-337","P-345","P-412","P-421","P-438","P-441","P-458","P-461","P-484","P-515","P-522","P-527","P-538","P-547","P-557","P-563","P-565","P-577","P-584","P-595","P-601","P-617","P-640","P-655","P-673","P-677"],"head_count":0,"is_head_count_blank":true},"pantry-8":{"program":"pantry","title":"Pantry day","date":"2026-09-04","attendees":["P-017","P-036","P-080","P-104","P-119","P-125","P-152","P-176","P-188","P-207","P-215","P-225","P-245","P-253","P-264","P-284","P-309","P-320","P-337","P-340","P-341","P-354","P-382","P-409","P-412","P-424","P-474","P-552","P-556","P-557","P-561","P-576","P-602","P-605","P-620","P-629","P-642","P-651","P-656","P-673","P-677","P-685","P-694"],"head_count":0,"is_head_count_blank":true},"pantry-9":{"program":"pantry","title":"Pantry day","date":"2026-10-04","attendees":["P-005","P-015","P-030","P-058","P-062","P-089","P-100","P-117","P-127","P-136","P-139","P-157","P-185","P-194","P-210","P-224","P-225","P-244","P-264","P-267","P-271","P-272","P-279","P-296","P-299","P-303","P-314","P-343","P-360","P-380","P-385","P-407","P-419","P-437","P-454","P-461","P-472","P-475","P-523","P-544","P-577","P-610","P-632","P-668","P-671","P-675"],"head_count":0,"is_head_count_blank":true},"pantry-10":{"program":"pantry","title":"Pantry day","date":"2026-11-04","attendees":["P-017","P-045","P-063","P-093","P-096","P-101","P-106","P-113","P-133","P-137","P-138","P-158","P-171","P-175","P-187","P-225","P-228","P-235","P-244","P-262","P-282","P-288","P-294","P-296","P-303","P-314","P-336","P-343","P-345","P-349","P-363","P-390","P-397","P-400","P-409","P-426","P-455","P-483","P-509","P-512","P-524","P-530","P-537","P-541","P-548","P-551","P-556","P-563","P-571","P-580","P-583","P-632","P-634","P-653","P-655","P-667","P-671","P-675","P-685"],"head_count":0,"is_head_count_blank":true},"pantry-11":{"program":"pantry","title":"Pantry day","date":"2026-12-04","attendees":["P-077","P-080","P-083","P-085","P-093","P-117","P-131","P-136","P-138","P-168","P-181","P-186","P-187","P-244","P-249","P-260","P-261","P-264","P-269","P-294","P-296","P-314","P-316","P-336","P-364","P-368","P-382","P-393","P-402","P-409","P-422","P-431","P-476","P-506","P-518","P-524","P-571","P-592","P-617","P-642","P-644","P-651","P-653","P-655","P-660","P-663","P-694"],"head_count":0,"is_head_count_blank":true},"advice-0":{"program":"advice","title":"Advice clinic","date":"2026-01-10","attendees":["P-006","P-025","P-130","P-144","P-242","P-246","P-283","P-287","P-303","P-316","P-343","P-351","P-363","P-463","P-474","P-477","P-533","P-534","P-540","P-542","P-548","P-587","P-592","P-667"],"head_count":0,"is_head_count_blank":true},"advice-1":{"program":"advice","title":"Advice clinic","date":"2026-02-10","attendees":["P-054","P-058","P-063","P-078","P-130","P-162","P-173","P-240","P-256","P-287","P-289","P-294","P-297","P-303","P-316","P-337","P-421","P-458","P-474","P-492","P-523","P-587","P-593","P-615","P-621","P-632","P-644","P-694"],"head_count":0,"is_head_count_blank":true},"advice-2":{"program":"advice","title":"Advice clinic","date":"2026-03-10","attendees":["P-006","P-056","P-063","P-077","P-160","P-163","P-179","P-183","P-292","P-343","P-367","P-377","P-407","P-409","P-426","P-433","P-449","P-473","P-476","P-477","P-478","P-495","P-512","P-523","P-533","P-625","P-627","P-647","P-649","P-664"],"head_count":0,"is_head_count_blank":true},"advice-3":{"program":"advice","title":"Advice clinic","date":"2026-04-10","attendees":["P-064","P-098","P-103","P-158","P-173","P-176","P-261","P-311","P-317","P-351","P-385","P-390","P-392","P-431","P-509","P-592","P-616","P-627","P-667","P-679"],"head_count":0,"is_head_count_blank":true},"advice-4":{"program":"advice","title":"Advice clinic","date":"2026-05-10","attendees":["P-036","P-056","P-064","P-110","P-131","P-157","P-167","P-196","P-230","P-235","P-323","P-340","P-392","P-415","P-446","P-454","P-466","P-495","P-511","P-512","P-521","P-540","P-546","P-547","P-569","P-581","P-587","P-590","P-648"],"head_count":0,"is_head_count_blank":true},"advice-5":{"program":"advice","title":"Advice clinic","date":"2026-06-10","attendees":["P-012","P-042","P-176","P-202","P-272","P-316","P-340","P-343","P-417","P-466","P-498","P-500","P-511","P-648","P-654"],"head_count":0,"is_head_count_blank":true},"advice-6":{"program":"advice","title":"Advice clinic","date":"2026-07-10","attendees":["P-064","P-167","P-191","P-195","P-202","P-268","P-276","P-297","P-311","P-375","P-382","P-390","P-409","P-422","P-473","P-490","P-509","P-512","P-521","P-613","P-647","P-651","P-673","P-702"],"head_count":0,"is_head_count_blank":true},"advice-7":{"program":"advice","title":"Advice clinic","date":"2026-08-10","attendees":["P-022","P-042","P-054","P-095","P-103","P-113","P-117","P-137","P-160","P-162","P-165","P-230","P-289","P-337","P-340","P-363","P-365","P-407","P-426","P-466","P-495","P-498","P-547","P-613","P-629","P-649","P-653","P-694"],"head_count":0,"is_head_count_blank":true},"advice-8":{"program":"advice","title":"Advice clinic","date":"2026-09-10","attendees":["P-012","P-022","P-043","P-057","P-075","P-078","P-110","P-144","P-195","P-230","P-240","P-242","P-294","P-296","P-309","P-345","P-396","P-431","P-449","P-454","P-474","P-476","P-499","P-500","P-540","P-547","P-548","P-560","P-583","P-632","P-647","P-649","P-651","P-654"],"head_count":0,"is_head_count_blank":true},"advice-9":{"program":"advice","title":"Advice clinic","date":"2026-10-10","attendees":["P-001","P-006","P-036","P-043","P-074","P-110","P-137","P-158","P-160","P-173","P-305","P-329","P-382","P-389","P-415","P-422","P-431","P-433","P-444","P-450","P-500","P-519","P-521","P-581","P-616","P-679","P-694"],"head_count":0,"is_head_count_blank":true},"advice-10":{"program":"advice","title":"Advice clinic","date":"2026-11-10","attendees":["P-024","P-025","P-042","P-077","P-098","P-112","P-135","P-137","P-141","P-162","P-165","P-248","P-256","P-294","P-317","P-345","P-367","P-389","P-422","P-446","P-454","P-490","P-492","P-519","P-533","P-542","P-552","P-590","P-613","P-616","P-621","P-653","P-654","P-675","P-688","P-702"],"head_count":0,"is_head_count_blank":true},"advice-11":{"program":"advice","title":"Advice clinic","date":"2026-12-10","attendees":["P-025","P-074","P-075","P-091","P-178","P-249","P-251","P-283","P-300","P-303","P-337","P-363","P-365","P-377","P-407","P-409","P-415","P-424","P-426","P-446","P-490","P-492","P-509","P-542","P-552","P-632","P-664"],"head_count":0,"is_head_count_blank":true},"homework-0":{"program":"homework","title":"Study afternoon","date":"2026-01-16","attendees":["P-021","P-088","P-114","P-221","P-226","P-229","P-315","P-325","P-327","P-344","P-359","P-430","P-456","P-485","P-505","P-507","P-510","P-582","P-600","P-604","P-652","P-692"],"head_count":0,"is_head_count_blank":true},"homework-1":{"program":"homework","title":"Study afternoon","date":"2026-02-16","attendees":["P-009","P-032","P-067","P-081","P-082","P-159","P-192","P-200","P-211","P-221","P-325","P-348","P-404","P-418","P-487","P-570","P-589","P-609","P-619","P-626","P-700"],"head_count":0,"is_head_count_blank":true},"homework-2":{"program":"homework","title":"Study afternoon","date":"2026-03-16","attendees":["P-035","P-087","P-105","P-146","P-159","P-169","P-205","P-221","P-227","P-344","P-378","P-384","P-435","P-442","P-471","P-482","P-493","P-582","P-609","P-611","P-626","P-659","P-692"],"head_count":0,"is_head_count_blank":true},"homework-3":{"program":"homework","title":"Study afternoon","date":"2026-04-16","attendees":["P-129","P-134","P-153","P-166","P-211","P-214","P-227","P-280","P-298","P-346","P-350","P-405","P-420","P-462","P-482","P-485","P-507","P-517","P-550","P-553","P-604","P-619","P-624","P-633","P-674"],"head_count":0,"is_head_count_blank":true},"homework-4":{"program":"homework","title":"Study afternoon","date":"2026-05-16","attendees":["P-029","P-035","P-066","P-079","P-088","P-114","P-124","P-146","P-198","P-231","P-263","P-306","P-335","P-366","P-436","P-442","P-485","P-535","P-553","P-564","P-570","P-630","P-692"],"head_count":0,"is_head_count_blank":true},"homework-5":{"program":"homework","title":"Study afternoon","date":"2026-06-16","attendees":["P-008","P-035","P-088","P-108","P-182","P-200","P-234","P-280","P-353","P-370","P-395","P-404","P-435","P-440","P-443","P-451","P-462","P-489","P-505","P-526","P-597","P-600","P-619","P-630","P-681"],"head_count":0,"is_head_count_blank":true},"homework-6":{"program":"homework","title":"Study afternoon","date":"2026-07-16","attendees":["P-067","P-094","P-134","P-153","P-203","P-286","P-298","P-331","P-348","P-353","P-395","P-398","P-410","P-445","P-487","P-489","P-493","P-507","P-510","P-539","P-597","P-614","P-624","P-635","P-662","P-674","P-690"],"head_count":0,"is_head_count_blank":true},"homework-7":{"program":"homework","title":"Study afternoon","date":"2026-08-16","attendees":["P-009","P-076","P-145","P-166","P-184","P-198","P-214","P-216","P-227","P-229","P-250","P-263","P-278","P-285","P-366","P-378","P-436","P-564","P-609","P-614","P-626","P-659","P-661","P-700"],"head_count":0,"is_head_count_blank":true},"homework-8":{"program":"homework","title":"Study afternoon","date":"2026-09-16","attendees":["P-038","P-102","P-129","P-231","P-315","P-327","P-378","P-383","P-410","P-420","P-493","P-526","P-532","P-550","P-600","P-614","P-669"],"head_count":0,"is_head_count_blank":true},"homework-9":{"program":"homework","title":"Study afternoon","date":"2026-10-16","attendees":["P-002","P-019","P-029","P-071","P-140","P-166","P-182","P-233","P-257","P-278","P-280","P-353","P-462","P-510","P-526","P-564","P-579","P-582","P-635","P-659","P-662"],"head_count":0,"is_head_count_blank":true},"homework-10":{"program":"homework","title":"Study afternoon","date":"2026-11-16","attendees":["P-033","P-122","P-182","P-184","P-198","P-205","P-234","P-306","P-376","P-435","P-440","P-535","P-611"],"head_count":0,"is_head_count_blank":true},"homework-11":{"program":"homework","title":"Study afternoon","date":"2026-12-16","attendees":["P-066","P-067","P-122","P-150","P-153","P-200","P-203","P-205","P-331","P-350","P-418","P-440","P-443","P-487","P-539","P-553","P-570","P-630","P-635","P-681"],"head_count":0,"is_head_count_blank":true},"lunch-0":{"program":"lunch","title":"Shared lunch","date":"2026-01-22","attendees":["P-004","P-012","P-023","P-049","P-060","P-097","P-109","P-112","P-120","P-122","P-132","P-154","P-155","P-170","P-174","P-204","P-217","P-223","P-246","P-254","P-277","P-326","P-355","P-357","P-362","P-378","P-391","P-396","P-408","P-415","P-423","P-452","P-469","P-495","P-497","P-519","P-531","P-543","P-549","P-555","P-571","P-581","P-582","P-586","P-657","P-661","P-666","P-686"],"head_count":0,"is_head_count_blank":true},"lunch-1":{"program":"lunch","title":"Shared lunch","date":"2026-02-22","attendees":["P-004","P-007","P-049","P-070","P-079","P-086","P-109","P-111","P-115","P-128","P-144","P-145","P-161","P-189","P-204","P-217","P-243","P-246","P-254","P-262","P-310","P-318","P-328","P-334","P-347","P-352","P-387","P-428","P-486","P-517","P-529","P-591","P-596","P-599","P-608","P-647","P-675","P-677","P-678"],"head_count":0,"is_head_count_blank":true},"lunch-2":{"program":"lunch","title":"Shared lunch","date":"2026-03-22","attendees":["P-007","P-010","P-028","P-149","P-151","P-157","P-163","P-170","P-180","P-213","P-241","P-262","P-277","P-290","P-311","P-313","P-379","P-381","P-401","P-403","P-425","P-429","P-448","P-458","P-486","P-494","P-503","P-515","P-525","P-543","P-558","P-568","P-571","P-583","P-598","P-612","P-618","P-621","P-636","P-638","P-661","P-682","P-683","P-689","P-699"],"head_count":0,"is_head_count_blank":true},"lunch-3":{"program":"lunch","title":"Shared lunch","date":"2026-04-22","attendees":["P-045","P-065","P-095","P-107","P-152","P-189","P-190","P-193","P-209","P-274","P-293","P-295","P-324","P-339","P-352","P-358","P-372","P-396","P-414","P-428","P-452","P-457","P-503","P-545","P-554","P-558","P-575","P-588","P-599","P-639","P-641","P-644","P-658","P-672","P-682","P-695","P-696"],"head_count":0,"is_head_count_blank":true},"lunch-4":{"program":"lunch","title":"Shared lunch","date":"2026-05-22","attendees":["P-014","P-040","P-045","P-046","P-048","P-090","P-099","P-126","P-149","P-161","P-174","P-220","P-222","P-244","P-273","P-277","P-313","P-322","P-329","P-333","P-334","P-338","P-339","P-341","P-342","P-352","P-386","P-391","P-416","P-422","P-423","P-428","P-429","P-439","P-441","P-458","P-517","P-519","P-524","P-531","P-549","P-607","P-622","P-657","P-675","P-688","P-695","P-696"],"head_count":0,"is_head_count_blank":true},"lunch-5":{"program":"lunch","title":"Shared lunch","date":"2026-06-22","attendees":["P-020","P-023","P-030","P-044","P-055","P-060","P-073","P-095","P-123","P-132","P-163","P-174","P-177","P-208","P-245","P-259","P-291","P-295","P-302","P-326","P-334","P-379","P-391","P-401","P-420","P-423","P-491","P-529","P-549","P-566","P-608","P-636","P-639","P-665","P-687"],"head_count":0,"is_head_count_blank":true},"lunch-6":{"program":"lunch","title":"Shared lunch","date":"2026-07-22","attendees":["P-010","P-041","P-068","P-070","P-073","P-152","P-154","P-156","P-157","P-179","P-190","P-201","P-219","P-220","P-238","P-241","P-243","P-293","P-307","P-328","P-341","P-378","P-386","P-388","P-415","P-416","P-417","P-427","P-468","P-479","P-488","P-491","P-494","P-495","P-529","P-555","P-565","P-568","P-585","P-591","P-612","P-636","P-682","P-691","P-696"],"head_count":0,"is_head_count_blank":true},"lunch-7":{"program":"lunch","title":"Shared lunch","date":"2026-08-22","attendees":["P-018","P-027","P-040","P-055","P-060","P-065","P-109","P-111","P-115","P-123","P-126","P-149","P-197","P-222","P-239","P-242","P-244","P-255","P-259","P-274","P-310","P-330","P-347","P-357","P-362","P-396","P-417","P-420","P-422","P-429","P-441","P-444","P-467","P-480","P-481","P-501","P-514","P-515","P-521","P-524","P-565","P-618","P-638","P-639"],"head_count":0,"is_head_count_blank":true},"lunch-8":{"program":"lunch","title":"Shared lunch","date":"2026-09-22","attendees":["P-048","P-049","P-123","P-126","P-180","P-220","P-238","P-241","P-243","P-273","P-319","P-342","P-432","P-481","P-488","P-491","P-495","P-508","P-512","P-536","P-545","P-568","P-575","P-586","P-588","P-596","P-608","P-641","P-647","P-649","P-665","P-666","P-669","P-677","P-691"],"head_count":0,"is_head_count_blank":true},"lunch-9":{"program":"lunch","title":"Shared lunch","date":"2026-10-22","attendees":["P-004","P-021","P-027","P-028","P-037","P-041","P-047","P-084","P-111","P-128","P-144","P-148","P-152","P-154","P-155","P-156","P-163","P-172","P-206","P-238","P-246","P-264","P-310","P-330","P-344","P-386","P-407","P-417","P-422","P-457","P-468","P-479","P-504","P-515","P-536","P-565","P-595","P-596","P-598","P-621","P-647","P-678","P-686","P-687","P-695"],"head_count":0,"is_head_count_blank":true},"lunch-10":{"program":"lunch","title":"Shared lunch","date":"2026-11-22","attendees":["P-039","P-081","P-107","P-132","P-145","P-161","P-197","P-223","P-254","P-259","P-308","P-324","P-341","P-420","P-460","P-464","P-488","P-508","P-514","P-519","P-588","P-612","P-618","P-622","P-641","P-644","P-670","P-675","P-677","P-687","P-688"],"head_count":0,"is_head_count_blank":true},"lunch-11":{"program":"lunch","title":"Shared lunch","date":"2026-12-22","attendees":["P-007","P-012","P-026","P-068","P-081","P-113","P-120","P-180","P-190","P-197","P-228","P-245","P-262","P-266","P-308","P-313","P-326","P-330","P-339","P-372","P-379","P-388","P-407","P-415","P-444","P-458","P-467","P-469","P-479","P-489","P-524","P-573","P-582","P-622","P-643","P-661","P-688","P-698"],"head_count":0,"is_head_count_blank":true},"event-0":{"program":"events","title":"Spring beach clean","date":"2026-04-18","attendees":[],"head_count":85,"is_head_count_blank":false},"event-1":{"program":"events","title":"Summer fair","date":"2026-07-11","attendees":[],"head_count":340,"is_head_count_blank":false},"event-2":{"program":"events","title":"Harvest supper","date":"2026-09-26","attendees":[],"head_count":120,"is_head_count_blank":false},"event-3":{"program":"events","title":"Lantern walk","date":"2026-12-12","attendees":[],"head_count":210,"is_head_count_blank":false}},"old_program_keys":{},"old_activity_names":{}},"views":{"families":{"name":"Families helped","scope":{"unit":"households","programs":["pantry","advice","homework","lunch"],"from":"2026-01-01","to":"2026-12-31","areas":[],"ages":[],"min_visits":1,"newness":"either"}},"everyone":{"name":"Everyone we met","scope":{"unit":"people","programs":[],"from":"2026-01-01","to":"2026-12-31","areas":[],"ages":[],"min_visits":1,"newness":"either"}},"events":{"name":"Event visitors","scope":{"unit":"people","programs":["events"],"from":"2026-01-01","to":"2026-12-31","areas":[],"ages":[],"min_visits":1,"newness":"either"}},"homework":{"name":"Homework Club members","scope":{"unit":"people","programs":["homework"],"from":"2026-01-01","to":"2026-12-31","areas":[],"ages":[],"min_visits":1,"newness":"either"}},"hardship":{"name":"Food or money help","scope":{"unit":"people","programs":["pantry","advice"],"from":"2026-01-01","to":"2026-12-31","areas":[],"ages":[],"min_visits":1,"newness":"either"}},"older":{"name":"Older neighbors","scope":{"unit":"people","programs":["pantry","advice","homework","lunch"],"from":"2026-01-01","to":"2026-12-31","areas":[],"ages":["older"],"min_visits":1,"newness":"either"}},"newcomers":{"name":"New families since July","scope":{"unit":"households","programs":["pantry","advice","homework","lunch"],"from":"2026-07-01","to":"2026-12-31","areas":[],"ages":[],"min_visits":1,"newness":"new"}},"regulars":{"name":"Children who came often","scope":{"unit":"people","programs":["pantry","advice","homework","lunch"],"from":"2026-01-01","to":"2026-12-31","areas":[],"ages":["child","youth"],"min_visits":3,"newness":"either"}},"back":{"name":"Families who came back","scope":{"unit":"households","programs":["pantry","advice","homework","lunch"],"from":"2026-01-01","to":"2026-12-31","areas":[],"ages":[],"min_visits":2,"newness":"either"}}},"statements":{"families":{"sentence":"This year we helped over five hundred families.","source":"Annual report, page 2","view_id":"families","assertion":{"wording":"more_than","figure":500,"is_share":false}},"everyone":{"sentence":"At least 1,000 people took part in something that we ran.","source":"Annual report, page 3","view_id":"everyone","assertion":{"wording":"at_least","figure":1000,"is_share":false}},"hardship":{"sentence":"More than 450 people came to us for food or money advice.","source":"Annual report, page 4","view_id":"hardship","assertion":{"wording":"more_than","figure":450,"is_share":false}},"homework":{"sentence":"About 150 children found a quiet desk at Homework Club.","source":"Annual report, page 5","view_id":"homework","assertion":{"wording":"about","figure":150,"is_share":false}},"events":{"sentence":"Our community events drew at least 300 people.","source":"Annual report, page 6","view_id":"events","assertion":{"wording":"at_least","figure":300,"is_share":false}},"newcomers":{"sentence":"From July onward, about 80 families came for the first time.","source":"Annual report, page 7","view_id":"newcomers","assertion":{"wording":"about","figure":80,"is_share":false}},"regulars":{"sentence":"More than 50 children came at least three times.","source":"Annual report, page 8","view_id":"regulars","assertion":{"wording":"more_than","figure":50,"is_share":false}},"back":{"sentence":"Over 80 per cent of families came back.","source":"Annual report, page 9","view_id":"back","assertion":{"wording":"more_than","figure":80,"is_share":true}}},"imported":{"sessions":[],"households":[],"ages":[],"areas":[]}},"log":[],"sign_offs":{}},"min_group_size":5,"is_sample":true}
